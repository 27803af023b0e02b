import sim
import ./bad_input { can_build }
import ./plan { Person, Plan, Snowmobile }
import ./samples { radar_trip }

// Each row has the ways to type one part of a name. No two rows count as the same.
const spellings: List<List<Text>> = [
  ["i", "I", "İ", "ı", "i\u{307}", "I\u{307}"],
  ["í", "Í", "i\u{301}", "ı\u{301}"],
  ["ị", "Ị", "i\u{323}", "İ\u{323}"],
  ["e", "E"],
  ["é", "É", "e\u{301}", "E\u{200b}\u{301}"],
  ["ė", "Ė", "e\u{307}"],
  ["ệ", "Ệ", "ê\u{323}", "e\u{302}\u{ad}\u{323}"],
  ["o", "O"],
  ["ø", "Ø"],
  ["\u{43e}", "\u{41e}"],  // This is Cyrillic.
  ["ß", "ẞ", "ss", "SS"],
  ["σ", "ς", "Σ"],
  ["李"],
  ["1"],
  ["2"],
  ["²"],
  ["+"],
]

// None of these makes a name different.
const fillers: List<Char> = " \u{a0}\u{2009}\u{2028}\u{2029}\u{3000}".char_list()
  + ".,-‐–_()«»\"#/·、'’‘`´ʼ".char_list()
  + "\t\n\u{0}\u{7f}\u{9f}\u{ad}\u{200d}\u{202e}\u{3164}\u{fe0f}\u{feff}\u{fff9}".char_list()

// Types out a name, which is given as rows of `spellings`, in any of its ways.
fn typed_anyhow(rows: [Int]) -> Text {
  var name = ""
  for row in rows {
    for _ in 0..Sim.below(3) { name.push_char(sim.one_of(fillers)) }
    name.add(sim.one_of(spellings[row]))
    if Sim.below(3) == 0 { name.push_char(sim.one_of(fillers)) }
  }

  name
}

test "a name is one name however it's typed, and any other spelling is another" (drawn: [u8; 3]) {
  rows = drawn.map(each => Int(each) % spellings.size)
  changed = Sim.below(rows.size)
  sample = radar_trip()
  for row in 0..spellings.size {
    var other = copy rows
    other[changed] = row
    names = [typed_anyhow(rows), "Chen", typed_anyhow(other)]
    people = names.map(name => Person { name })
    snowmobiles = names.map(name => Snowmobile { ..sample.snowmobiles[0], name })
    expect can_build(() => Plan { ..sample, people }) == (other != rows)
    expect can_build(() => Plan { ..sample, snowmobiles }) == (other != rows)
  }
}
