fn turn(after: Size, bar: Int, pass: Int) -> Turn { Turn { after, to: Place { bar, pass } } }

// The proof about versions takes this on trust. With 1 and 11, numbers could run together.
test "no two lists of turns have one fingerprint" {
  var singles = List<Turn>()
  for after in [1, 11] {
    for bar in [1, 11] {
      for pass in [1, 11] { singles.push(turn(after, bar, pass)) }
    }
  }

  var lists: List<List<Turn>> = [[]]
  for first in singles {
    lists.push([first])
    for second in singles { lists.push([first, second]) }
  }

  expect Set.of(lists.map(turns => fingerprint(turns) else "")).size == lists.size
}

// Ticks are saved with these, so another way of spelling them would undo people's ticks.
expect fingerprint([]) is none

expect fingerprint([turn(4, 5, 2)])
  == "0c6188828ef053f3ec6c96f24fde0a35b19b6d9228e355cb4cc5b3ccd51b2fba"
