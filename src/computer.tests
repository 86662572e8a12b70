import ./commentary
import ./helpers { at }

fn take_turn(edit game: Race, style: Style) -> Move {
  move = choose_move(game, style, must_go_on: false)
  _ = game.play(game.rider_to_move() else panic("the race is over"), move)
  move
}

test "each style has its own answer to the same move" {
  (style, pole, places) = each(
    (Style.gentle, "j5", "@1 ann is on d9.\n@2 dobbin is on l7.\n"),
    (Style.steady, "a5", "@2 dobbin is on c16.\n"),
    (Style.sly, "e6", "@1 ann is on b5.\n@2 dobbin is on h13.\n"),
  )
  var game = Race(field.generate(7), ["ann", "dobbin"])
  _ = game.play("ann", :plant(at("a6")))
  expect take_turn(edit game, style) == :plant(at(pole))
  expect commentary.places(game).ends_with(places)
}
