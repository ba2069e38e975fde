import ./testing/names { courtesy_titles, own_names }

const architect = Caller { who: :architect, form: :owner }
const admirals_shadow = Caller { who: :admiral, form: :shadow }

test "a name at either end of a line calls someone" {
  line = each(
    "architect",
    "Architect, wait!",
    "architect do you like sand",
    "Good evening, Royal Architect. How are you?",
    "talk to the architect",
    "Do you like sand, my dear Architect?",
  )
  expect architect.is_called_by(Remark(line))
  expect admirals_shadow.is_called_by(Remark(each("shadow: sit", "ask the Admiral's shadow")))
}

test "talking about someone doesn't call them" {
  expect not architect.is_called_by(Remark(each("The Architect can wait", "Who is the architect?")))
  expect not admirals_shadow.is_called_by(Remark(each("Shadow rabbits?", "Where is your shadow?")))
}

test "everyone answers to the name that the prompt gives them, and to nobody else's" {
  caller = Caller { who: each(Dignitary.all), form: each(Form.all) }
  other = Caller { who: each(Dignitary.all), form: each(Form.all) }
  line = each("{caller.name()}", "{caller.name()}, I am sorry", "Sorry, {caller.name()}")
  expect other.is_called_by(Remark(line)) == (other.name() == caller.name())
}

test "each of a dignitary's own names calls them and nobody else, and a 'sir' calls nobody" {
  who = each(Dignitary.all)
  other = Caller { who: each(Dignitary.all), form: each(Form.all) }
  for name in own_names(who) + courtesy_titles {
    is_meant = other == Caller { who, form: :owner } and not courtesy_titles.has(name)
    for line in ["{name}", "{name}, wait", "{name} do wait", "Do wait, {name}", "Hello {name}"] {
      expect (line, other.is_called_by(Remark(line))) == (line, is_meant)
    }
  }
}
