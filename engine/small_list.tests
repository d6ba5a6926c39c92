const inline_size = 4

type Step = push(Int) | push_several(u8) | set(u8, Int) | swap_remove(u8) | truncate(u8) | clear

test "a small list agrees with a plain one" (steps: List<Step>) {
  var list = SmallList<Int, inline_size>.new(0), model = List<Int>()
  for step in steps {
    match step {
      :push(item) => {
        list.push(item)
        model.push(item)
      }
      :push_several(count) => for item in 0..count % (2 * inline_size) {
        list.push(item)
        model.push(item)
      }
      :set(number, item) => if not model.is_empty() {
        list.set(number % model.size, item)
        model[number % model.size] = item
      }
      :swap_remove(number) => if not model.is_empty() {
        list.swap_remove(number % model.size)
        _ = model.swap_remove(number % model.size)
      }
      :truncate(number) => {
        list.truncate(number % (model.size + 1))
        model.truncate(number % (model.size + 1))
      }
      :clear => {
        list.clear()
        model.clear()
      }
    }

    expect list.items() == model[..] and list.size == model.size
  }
}
