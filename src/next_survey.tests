import ./made_up { flat }
import ./pace { last_pace }

test "a survey is centered on a new place, and then extends the ground each way" {
  var trail = Trail()
  expect for_game(trail, 1000, 16) == 976
  trail.learn(flat(976, 50))
  expect for_game(trail, 1000, 16) is none
  expect for_game(trail, 1010, 16) == 1026
  expect for_game(trail, 991, 16) == 928
}

test "nothing is surveyed beyond either end of the trail" {
  var trail = Trail()
  expect for_game(trail, 3, 16) == 0
  trail.learn(flat(0, 20))
  trail.learn(flat(last_pace - 24, 25))
  expect for_game(trail, 3, 16) is none and for_game(trail, last_pace, 16) is none
}

test "a pace that stays in doubt is left in fog, and isn't surveyed forever" {
  var trail = Trail()
  trail.learn(flat(976, 24))
  expect for_game(trail, 1000, 1) == 1000
  trail.learn(flat(1000, 0))
  expect for_game(trail, 1000, 1) == 1001
  trail.learn(flat(1001, 50))
  expect for_game(trail, 1000, 1) is none and trail.height(1000) is none
}
