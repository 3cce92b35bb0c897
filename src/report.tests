import ./scene { Scene }

test "a walk is one line, and columns are x,y from the top left" {
  steps: List<Step> = [
    :fetch,
    :place(1),
    :remove(1),
    :give_back,
    :fetch,
    :walk(3),
    :walk(4),
    :place(5),
    :walk(1),
    :walk(0),
  ]
  plan = Plan.checked(Scene.parse("S . .\n. . 1"), steps)
  expect listing(plan)
    == "fetch\nplace 1,0\nremove 1,0\nreturn\nfetch\nwalk 0,1 1,1\nplace 2,1\nwalk 1,0 0,0\n"
  expect summary(plan, 1234) == "checked: blocks 1, scaffolding 1, steps walked 4, states 1,234"
}

test "a bare site has an empty listing" { expect listing(Plan.checked(Scene.parse("S"), [])) == "" }
