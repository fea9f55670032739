// The ingredients that formulas are made of.

pub const family_size = 16

// A family's ingredients are listed from the most used to the least.
pub table Family | popularity: Int | ingredients: Str {
  woody          | 16              | "cedar sandalwood vetiver patchouli oakmoss guaiac cypress pine oud birch rosewood fir hinoki cypriol amyris driftwood"
  floral         | 16              | "rose jasmine iris violet neroli tuberose ylang-ylang muguet peony magnolia mimosa osmanthus gardenia narcissus champaca boronia"
  citrus         | 14              | "bergamot lemon orange grapefruit mandarin lime petitgrain yuzu verbena lemongrass citron pomelo bigarade kumquat litsea calamansi"
  animalic       | 12              | "musk leather ambergris suede ambrette honey civet castoreum beeswax costus hyraceum lanolin fur saddle horsehair wool"
  resinous       | 10              | "amber incense smoke benzoin labdanum myrrh tobacco styrax opoponax elemi tolu cade copal mastic tar dragons-blood"
  gourmand       | 8               | "vanilla tonka almond caramel cocoa coffee coconut praline licorice rum hazelnut milk maple pistachio malt chestnut"
  green          | 8               | "lavender geranium mint basil galbanum rosemary sage tea grass thyme hay artemisia ivy chamomile tomato-leaf nettle"
  spicy          | 7               | "pepper cardamom cinnamon ginger pink-pepper nutmeg clove saffron coriander juniper cumin anise caraway pimento mace turmeric"
  fruity         | 6               | "peach blackcurrant apple pear fig plum raspberry apricot lychee cherry pineapple mango rhubarb melon quince guava"
  airy           | 3               | "aldehydes sea-salt ozone rain linen seaweed flint cucumber lotus chalk snow ink slate petrichor steam gunpowder"
}

pub const ingredient_count = 160

// An ingredient's position in `names`.
pub type Ingredient = u8 where it < ingredient_count

// One family after another.
pub const names: List<Text> =
  Family.all.flat_map(family => family.ingredients.words().map(name => "{name}"))
