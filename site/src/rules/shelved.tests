import ./golden
import ./saved

fn first_recorded() -> Sculpture {
  saved.from_code(golden.recordings()[0].code) else panic("it opens")
}

test "a shelved sculpture opens with the shape, the guesses and the hooks that it had" {
  for it in golden.recordings() {
    text = json.encode(Shelved.of(saved.from_code(it.code) else panic("it opens")))
    expect it.change_in(Shelved.read(text)?.sculpture.restore()) is none
  }
}

test "an entry that's cut short, empty or impossible is damaged, and is a copy of nothing" {
  good = Shelved.of(first_recorded())
  text = json.encode(good)
  expect Shelved.read(text) == good and holds(text, good.sculpture)
  for bad in [
    "",
    text.first_bytes(text.size - 1),
    json.encode(Shelved { ..good, sculpture: Saved {} }),
    text.replace(`"eye":[0,380,`, `"eye":[0,-5,`),
  ] {
    expect Shelved.read(bad) is none and not holds(bad, good.sculpture)
  }
}

test "a copy has the same wires in the same metals, however its text is written" {
  good = Shelved.of(first_recorded())
  text = json.encode(good)
  expect holds(json.encode(Shelved { ..good, picture: [] }).replace(":", ": "), good.sculpture)
  expect not holds(text.replace("copper", "iron"), good.sculpture)
}

test "the newest is first, whatever has been deleted and whatever else is stored" (steps: [u8]) {
  others: List<Text> = ["sculpture", "shelf", "shelf/", "shelf/9223372036854775807-x"]
  var shelf = List<Text>()

  // The first twelve take the count past one digit.
  for at, step in List.filled(12, u8(0)) + steps {
    if step % 3 == 1 and not shelf.is_empty() {
      shelf.remove(Int(step) % shelf.size)
    } else {
      shelf.insert(0, new_key((shelf + others).sorted(), "{at}"))
    }

    expect newest_first((shelf + others).sorted()) == shelf + others[2..]
  }
}
