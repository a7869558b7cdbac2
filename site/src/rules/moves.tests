test "an edited save can't break the rules" {
  walk = replay([:pick(0), :pick(0), :pick(900), :call(:ready), :pick(1), :call(:unready)])
  expect walk.picks == [0] and walk.call == :ready
}
