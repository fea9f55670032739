// A truncated or damaged index is refused before it can mislead.

import server/scenarios { CommandResult, run_command, write_file }
import ../catalog
import ../directory as v2_directory
import ../layout
import ../main { bytes_of, on_machine, refusal, untimed }
import ../segment
import ../v1/blocks
import ../v1/directory as v1_directory
import ../v1/posting_list
import ./indexes { add_index }

with scenarios

// Returns where an ingredient's list starts and ends in each segment, with the boldest last.
fn places_of_lists(bytes: [u8], ingredient: Size) -> List<(Int, Int)> {
  header = layout.decode_header(bytes[..layout.header_size], bytes.size)
  front = bytes[layout.header_size..][..header.directory_size]
  v2_directory.decode(header, front, bytes.size).segments.map(found => {
    table = bytes[found.offset..][..found.summary.table_size(catalog.ingredient_count)]
    parts = segment.decode_table(found.summary, table) else panic("no table")
    (found.offset + parts[ingredient].start, found.offset + parts[ingredient].end())
  })
}

fn write_damaged(good: [u8], at: Size) {
  var bytes = copy good
  bytes[at] ^= 0x10
  write_file("bad", bytes)
}

test "a file that isn't a whole index is refused, and nothing is printed" {
  command = each("check bad", "ingredients bad", "find bad rose", "show bad 1")
  on_machine(() => {
    add_index(format: each(1, 2))
    good = bytes_of("index")
    for size in [0, 10, 100, good.size - 1] {
      write_file("bad", good[..size])
      expect run_command(command) == refusal("it's truncated")
    }

    write_file("bad", good + [0])
    expect run_command(command) == refusal("it has extra bytes at the end")
    write_file("bad", "rose, jasmine and a little musk\n")
    expect run_command(command) == refusal("it isn't a fragrance index")
  })
}

test "a wish list that's given in place of an index is refused" {
  on_machine(() => {
    write_file("brief.txt", "plenty of vetiver, some iris and a trace of smoke\n")
    expect run_command("find brief.txt rose") == refusal("it isn't a fragrance index")
  })
}

test "damage is refused by any search that reads it, and changes no other's answer" {
  on_machine(() => {
    add_index()
    good = bytes_of("index")
    answer = untimed("find index cedar")
    (start, end) = places_of_lists(good, 0).last() else panic("no segments")
    for at in start..=end {
      write_damaged(good, at)
      if at < end {
        expect run_command("find bad cedar") == refusal("its list for cedar is damaged")
      } else {
        expect untimed("find bad cedar") == answer
      }
    }
  })
}

test "damage to a list that only a condition uses is refused" {
  condition = each("no", "must have", "at least 255", "at most 255")
  on_machine(() => {
    add_index(format: each(1, 2))
    good = bytes_of("index")
    var places = [good.size - 1].list()
    if good.load_le32(8) == 2 {
      places = places_of_lists(good, catalog.ingredient_count - 1)
        .flat_map(((start, end)) => [start, end - 1].list())
    }

    for at in places {
      write_damaged(good, at)
      expect run_command("find bad rose, {condition} gunpowder --top 300 --quiet")
        == refusal("its list for gunpowder is damaged")
    }
  })
}

test "check finds damage in any segment, and show in the one that has its formula" {
  on_machine(() => {
    add_index()
    good = bytes_of("index")
    answer = run_command("show index 1")
    refused = refusal("its list for gunpowder is damaged")
    var changed = List<CommandResult>()
    for (start, _) in places_of_lists(good, catalog.ingredient_count - 1) {
      write_damaged(good, start)
      expect run_command("check bad") == refused
      shown = run_command("show bad 1")
      if shown != answer { changed.push(shown) }
    }

    expect changed == [refused]
  })
}

test "in format 1, damage is refused by any search that reads it, and changes no other's answer" {
  on_machine(() => {
    add_index(format: 1)
    good = bytes_of("index")
    answer = untimed("find index cedar")
    header = layout.decode_header(good[..layout.header_size], good.size)
    directory = good[layout.header_size..][..header.directory_size]
    cedar = v1_directory.decode_directory(header, directory, good.size).entries[0]
    cedar_end = cedar.offset + cedar.size
    for at in [cedar.offset, cedar.offset + 4, cedar.offset + 100, cedar_end - 1, cedar_end] {
      write_damaged(good, at)
      if at < cedar_end {
        expect run_command("find bad cedar") == refusal("its list for cedar is damaged")
      } else {
        expect untimed("find bad cedar") == answer
      }
    }
  })
}

test "in format 1, check and show find damage in any list" {
  command = each("check bad", "show bad 1")
  on_machine(() => {
    add_index(format: 1)
    var bytes = bytes_of("index")
    bytes[bytes.size - 1] ^= 1
    write_file("bad", bytes)
    expect run_command(command) == refusal("its list for gunpowder is damaged")
  })
}

test "a block that was written wrongly is refused, though its checksum is right" {
  var writer = posting_list.Writer.new()
  writer.add([blocks.Posting { formula: 5, strength: 9 }])
  var list = writer.finish()
  list.bytes[0] = 6  // The label's last formula.
  on_machine(() => {
    write_file("bad", v1_directory.encode_front(10, ["rose"], [list]) + list.bytes)
    expect run_command("find bad rose") == refusal("one of its blocks doesn't match its label")
    expect run_command("check bad") == refusal("its list for rose is damaged")
  })
}

test "a directory that counts fewer blocks than a search unpacks is refused" {
  on_machine(() => {
    add_index()
    good = bytes_of("index")
    end = layout.header_size + good.load_le32(12)
    var front = copy good[layout.header_size..end]
    name = front.find_bytes("cedar") else panic("no cedar")
    front.store_le32(name + "cedar".size + 4, 0)
    write_file("bad", concat([layout.encode_header(2, front), front, good[end..]]))
    expect run_command("find bad cedar") == refusal("its directory is damaged")
  })
}
