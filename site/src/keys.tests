test "the help lists each wind's key under that wind's name" {
  winds = commands.filter(command => command.id is :blow(_))
  expect winds.map(command => command.id) == Wind.all.map(wind => Order.blow(wind))
  expect winds.map(command => command.label) == Wind.all.map(wind => "Blow {wind.name}")
}
