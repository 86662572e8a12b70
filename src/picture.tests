import ./field { Field }
import ./helpers { at }

test "a turn is drawn with a completed arc and a blocked one" {
  var race = Race(field.generate(7), ["ann", "bob"])
  strides = race.play("ann", :plant(at("g7")))
  expect draw(race, strides).lines() == [
    `                     1 1 1 1 1 1 1 1 1 1 2 2 2 2 2 2 2 2 2 2 3 3 3 3 3 3 3`,
    `   1 2 3 4 5 6 7 8 9 0 1 2 3 4 5 6 7 8 9 0 1 2 3 4 5 6 7 8 9 0 1 2 3 4 5 6`,
    `a  . . . . . . . .## . . . . . . . .## . . . . . . . . . . . . . . ./\/\/\ a`,
    `b  . . . . . . . .## . . . . . . . .## . . . . . . . . . . . . . . ./\/\/\ b`,
    `c  . . . . . . . . . . . . . . . . .## . . . . . . . . . . . . . . ./\/\/\ c`,
    `d  . . * . . . . . . . . . . . . . . . . . . . . . . . . . . . . . ./\/\/\ d`,
    `e  . * * . . . . . . . . . . . . . . . . . . . . . . .## . . . . . ./\/\/\ e`,
    `f  . * . . . . . . . . . . . . . . . . . . . . . . . .## . .~~~~~~ ./\/\/\ f`,
    `g  . * . . . . | .## . . . . . . . . . . . . . . . . .## . .~~~~~~ ./\/\/\ g`,
    `h  . * . . . . . .## . . . . . . . .## . . . . . . . .## . .~~~~~~ ./\/\/\ h`,
    `i  . * * . . . . .## . . . . . . . .## . . . . . . . . . . . . . . ./\/\/\ i`,
    `j  . . * . . . . . . . . . . . . . .## . . . . . . . . . . . . . . ./\/\/\ j`,
    `k  . . *@1 . . . . . . .~~~~~~ . . .## . . . . . . . . . . . . . . ./\/\/\ k`,
    `l  . .@2 * . . . . . * * X~~~~ . . . . . .~~~~~~ . . . . . . . . . ./\/\/\ l`,
    `m  . . . * * * * * * * .~~~~~~ . . . . . .~~~~~~ . . .## . . . . . ./\/\/\ m`,
    `n  . . . . . . . .## . . . . . . . . . . .~~~~~~ . . .## . . . . . ./\/\/\ n`,
    `o  . . . . . . . .## . . . . . . . . . . . . . . . . .## . . . . . ./\/\/\ o`,
  ]
}

test "a horse that has landed on a pole is drawn with it" {
  var race = Race(Field {}, ["ann"])
  _ = race.play("ann", :plant(at("h13")))  // The fence stops the swing around this one.
  _ = race.play("ann", :plant(at("c8")))
  expect mark(race, Map(), at("h13")) == "|1"
}
