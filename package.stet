stet 55 sha384:26ddffcae810c9e652173bd82c143449b901fbec22662ef3d37be99e9c436ea6b13803723d2f2c6d0cbd96cded67af8a

// All that this program may access. If its code needs more, stet check says what to add.
limits src/main.stet
  // A build writes beside INDEX, which can be in any folder. A limit can't name an argument's
  // folder or a name beside it, and a * stands for only one level of folders.
  may edit anything
  only src/disk/ may use files
  only src/disk/place may use file_details.resolve_link, system.Path.parent
  nobody may use other opt-outs
