// A client's copy of the board, written from the protocol alone. It calls none of the server's
// code.

// Each object is kept as the words of its line.
pub type BoardCopy {
  pub readonly objects: Map<Text, List<Text>> = Map(),
  pub readonly revision: Int? = none,
}

pub fn BoardCopy.new() -> BoardCopy { BoardCopy {} }

const layer_column = 2
const group_column = 3
const state_column = 6

pub fn number(word: Str) -> F64 { word.to_float() else panic("not a number") }

fn whole_number(word: Str) -> Int { word.to_int() else panic("not a whole number") }

pub fn BoardCopy.receive(edit self, text: Str) {
  for line in text.lines() {
    words: List<Text> = line.words().map(word => "{word}")
    match line.words().list() {
      ["board"] => @objects.clear()
      ["revision", revision] => @revision = whole_number(revision)
      ["box" | "stroke" | "arrow", id, ..] => @objects[id] = words
      ["ink", id, ..] => add_ink(edit @object(id), words[2..])
      ["done", id] => @object(id)[state_column] = "done"
      ["frame", id, ..] => {
        edit object = @object(id)
        frame_column = if object[0] == "box" { 6 } else { 7 }
        for i in 0..4 { object[frame_column + i] = words[2 + i] }
      }
      ["group", id, group] => @object(id)[group_column] = group
      ["layer", id, layer] => @object(id)[layer_column] = layer
      ["remove", id] => expect @objects.swap_remove(id) is not none
      ["ok" | "error", ..] => {}
      else => panic("an unknown line")
    }
  }
}

fn BoardCopy.object(self, id: Str) -> edit List<Text> {
  @objects.get(id) else panic("an unknown id")
}

fn add_ink(edit stroke: List<Text>, coordinates: [Text]) {
  expect stroke[state_column] == "open"
  stroke.extend(coordinates)
  for i, coordinate in coordinates {
    (low, high) = (7 + i % 2, 9 + i % 2)
    if number(coordinate) < number(stroke[low]) { stroke[low] = coordinate }
    if number(coordinate) > number(stroke[high]) { stroke[high] = coordinate }
  }
}

// From the back to the front.
pub fn BoardCopy.lines(self) -> List<Text> {
  @objects.values()
    .sorted_by(words => (whole_number(words[layer_column]), whole_number(words[1])))
    .map(words => words.join(" "))
}
