import ./columns { Column }
import ./loans { unsealed }

data Ship is Fields { hull: Column<Int>, name: Resource<Text> }

fn ship() -> Ship { Ship { hull: Column.of([5, 7]), name: Resource.of("Gull") } }

expect Ship.names() == ["hull", "name"]

test "a writer holds the only value, and its changes come back" {
  var home = ship(), view = Ship.all_absent()
  home.lend_field(0, edit view, :begin_write)
  expect not home.hull.is_present()
  view.hull.write()[1] += 1
  home.lend_field(0, edit view, :end_write)
  expect home.hull.read() == [5, 8] and not view.hull.is_present()
}

test "readers share a value, which can be changed once they're done" {
  var home = ship(), views = [Ship.all_absent(), Ship.all_absent()]
  for edit view in views { home.lend_field(1, edit view, :begin_read(unsealed)) }
  expect views.all(view => view.name.read() == "Gull" and not view.hull.is_present())
  for edit view in views { home.lend_field(1, edit view, :end_read(unsealed)) }
  home.name.write().add(" II")
  expect home.name.read() == "Gull II"
}
