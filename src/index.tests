type Key = u8 where it < 4  // With so few keys, many entries tie.
type Step = add(Key, u32) | replace_first(Key, u32) | remove_first

test "the first entry is that of a sorted list" (steps: List<Step>) {
  var index = Index.new(1), model = List<(u8, Int)>()
  var entries = List.filled(steps.size * entry_size(1), u8(0))
  for step in steps {
    match step {
      :add(key, position) => {
        index.add(edit entries, [key], position)
        model.push((key, position))
      }
      :replace_first(key, position) => if not model.is_empty() {
        index.replace_first(edit entries, [key], position)
        model[0] = (key, position)
      }
      :remove_first => if not model.is_empty() {
        index.remove_first(edit entries)
        model.remove(0)
      }
    }

    model.sort()
    expect index.size == model.size
    if model.first() is some(first) {
      expect (index.first_key(entries)[0], index.first_position(entries)) == first
    }
  }
}
