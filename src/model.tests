// A slow, plain version of the protocol in README.md. It has no index and no size limits, and
// imports none of the server's code, so that one slip can't be in both.

// A term as it's written, so an unknown's name begins with `?` and a variable's with a capital.
pub data Written { name: Text, arguments: List<Written> = [] }

pub data Rule { premises: List<Written>, conclusion: Written }

// Goals and hypotheses are numbered from 1.
pub type Command =
  | add(name: Text, rule: Rule)
  | show(name: Text)
  | find(goal: Written, from: Text?)
  | goal(Rule)
  | goals
  | search(goal: Int?, from: Text?)
  | apply(name: Text, goal: Int?)
  | use(hypothesis: Int, goal: Int?)
  | back(savepoint: Int?)
  | commit(name: Text)
  | basis(name: Text, from: Text?)
  | dependents(name: Text, from: Text?)
  | withdraw(name: Text)
  | restore(name: Text)
  | mistyped(keyword: Text, rest: Text)

pub data Refused { word: Text }

fn refused(word: Str) -> Refused { Refused { word } }

// ## Text

fn Written.text(self) -> Text {
  if @arguments.is_empty() { return @name }
  "{@name}({@arguments.map(argument => argument.text()).join(", ")})"
}

fn Rule.text(self) -> Text {
  if @premises.is_empty() { return @conclusion.text() }
  "{@premises.map(premise => premise.text()).join(", ")} => {@conclusion.text()}"
}

fn number_text(number: Int?) -> Text { number.map(n => " {n}") else "" }

fn from_text(from: Text?) -> Text { from.map(name => " FROM {name}") else "" }

pub fn Command.line(self) -> Text {
  match self {
    :add(name, rule) => "ADD {name} {rule.text()}"
    :show(name) => "SHOW {name}"
    :find(goal, from) => "FIND {goal.text()}{from_text(from)}"
    :goal(rule) => "GOAL {rule.text()}"
    :goals => "GOALS"
    :search(goal, from) => "SEARCH{number_text(goal)}{from_text(from)}"
    :apply(name, goal) => "APPLY {name}{number_text(goal)}"
    :use(hypothesis, goal) => "USE {hypothesis}{number_text(goal)}"
    :back(savepoint) => "BACK{number_text(savepoint)}"
    :commit(name) => "COMMIT {name}"
    :basis(name, from) => "BASIS {name}{from_text(from)}"
    :dependents(name, from) => "DEPENDENTS {name}{from_text(from)}"
    :withdraw(name) => "WITHDRAW {name}"
    :restore(name) => "RESTORE {name}"
    :mistyped(keyword, rest) => keyword + rest
  }
}

// ## Unification

type Bindings = Map<Text, Written>

fn is_unknown(name: Str) -> Bool { name.starts_with("?") }

fn Written.names(self) -> List<Text> { [@name] + @arguments.flat_map(argument => argument.names()) }

fn Rule.names(self) -> List<Text> { (@premises + [@conclusion]).flat_map(term => term.names()) }

fn Written.filled(self, bindings: Bindings) -> Written {
  if bindings.get(@name) is some(value) { return value }
  Written { name: @name, arguments: @arguments.map(argument => argument.filled(bindings)) }
}

fn Rule.filled(self, bindings: Bindings) -> Rule {
  Rule {
    premises: @premises.map(premise => premise.filled(bindings)),
    conclusion: @conclusion.filled(bindings),
  }
}

// Turns the variables into unknowns whose generation is the next after those in `names_in_use`.
fn Rule.apart_from(self, names_in_use: [Text]) -> Rule {
  latest = names_in_use.filter_map(name => name.cut('.').1?.to_int()).max() else 0
  variables = @names().filter(name => name[0] is 'A'..='Z')
  @filled(Map.of(variables, name => (name, Written { name: "?{name}.{latest + 1}" })))
}

fn first_difference(left: Written, right: Written) -> (Written, Written)? {
  if left.name != right.name or left.arguments.size != right.arguments.size { return (left, right) }
  for at, argument in left.arguments {
    if first_difference(argument, right.arguments[at]) is some(pair) { return pair }
  }

  none
}

// Where two unknowns meet, it binds the left one.
fn unifier(left: Written, right: Written) -> Bindings? {
  var bindings = Bindings()
  while first_difference(left.filled(bindings), right.filled(bindings)) is some((a, b)) {
    (unknown, value) = if is_unknown(a.name) { (a, b) } else { (b, a) }
    if not is_unknown(unknown.name) or value.names().has(unknown.name) { return none }
    single: Bindings = Map.of_pairs([(unknown.name, value)])
    for _, edit earlier in bindings { earlier = earlier.filled(single) }
    bindings[unknown.name] = value
  }

  bindings
}

fn line_with(start: Str, bindings: Bindings) -> Text {
  "{start}{bindings.map((name, value) => " {name} = {value.text()}").join(";")}\n"
}

// ## Sessions

data Savepoint { rule: Rule, goals: List<Written>, applied: List<Text> }

// One client's savepoints, of which there are none unless its last GOAL succeeded.
pub type Attempt { savepoints: List<Savepoint> = [] }

pub fn Attempt.new() -> Attempt { Attempt {} }

pub fn Attempt.is_finished(self) -> Bool { @savepoints.last()?.goals.is_empty() == true }

fn Attempt.latest(self) -> Savepoint { @savepoints.last() else fail refused("no_session") }

fn Savepoint.goal(self, number: Int?) -> Written {
  @goals.get((number else 1) - 1) else fail refused("no_goal")
}

fn Savepoint.names(self) -> List<Text> { @rule.names() + @goals.flat_map(goal => goal.names()) }

fn Attempt.progress(self) -> Text {
  latest = @latest()
  var reply = "savepoint {@savepoints.size - 1} {latest.rule.text()}\n"
  for at, goal in latest.goals { reply += "goal {at + 1} {goal.text()}\n" }
  reply + "OK"
}

fn Attempt.step(edit self, rule: Rule, number: Int?, lemma: Text?) -> Text {
  var next = @latest()
  bindings = unifier(rule.conclusion, next.goal(number)) else fail refused("no_fit")
  at = (number else 1) - 1
  goals = next.goals[..at] + rule.premises + next.goals[at + 1..]
  next.goals = goals.map(goal => goal.filled(bindings))
  next.rule = next.rule.filled(bindings)
  if lemma is some(name) { next.applied.push_unique(name) }
  @savepoints.push(next)
  line_with("unifier", bindings) + @progress()
}

fn Rule.generalized(self) -> Rule {
  var rule = self, number = 0
  while rule.names().filter(name => is_unknown(name)) is [unknown, ..] {
    number += 1
    if not rule.names().has("V{number}") {
      rule = rule.filled(Map.of_pairs([(unknown, Written { name: "V{number}" })]))
    }
  }

  rule
}

// ## The server

// `applied` is none for a lemma that's assumed.
data Entry { name: Text, rule: Rule, applied: List<Text>? }

pub type Model { lemmas: List<Entry> = [], withdrawn: List<Text> = [] }

pub fn Model.new() -> Model { Model {} }

fn Model.lemma(self, name: Str) -> Entry {
  @lemmas.first_where(lemma => lemma.name == name) else fail refused("no_lemma")
}

// All that the lemma rests on.
fn Model.supports(self, name: Str) -> List<Text> {
  var found = @lemma(name).applied else [], at = 0
  while at < found.size {
    for used in @lemma(found[at]).applied else [] { found.push_unique(used) }
    at += 1
  }

  found
}

fn Model.state(self, name: Text) -> Text {
  if @withdrawn.has(name) { return "withdrawn" }
  if @supports(name).any(other => @withdrawn.has(other)) { "suspended" } else { "standing" }
}

fn Model.refuse_unless_standing(self, name: Text) {
  if @state(name) != "standing" { fail refused("not_standing {name}") }
}

fn Model.set_withdrawn(edit self, name: Text, is_withdrawn: Bool) -> Text {
  _ = @lemma(name)
  before = copy self
  @withdrawn.retain(other => other != name)
  if is_withdrawn { @withdrawn.push(name) }
  "changed {@lemmas.count(lemma => @state(lemma.name) != before.state(lemma.name))}\nOK"
}

fn Model.store(edit self, name: Text, rule: Rule, applied: List<Text>?) {
  if rule.names().any(part => is_unknown(part)) { fail refused("has_unknowns") }
  if @lemmas.find_where(lemma => lemma.name == name) is some(at) {
    names = applied else fail refused("name_taken")
    if @lemmas[at].rule.text() != rule.text()
        or @state(name) == "withdrawn"
        or (@state(name) == "standing" and @lemmas[at].applied is not none) {
      fail refused("name_taken")
    }

    if names.any(used => used == name or @supports(used).has(name)) {
      fail refused("name_taken this proof rests on {name}")
    }

    _ = @lemmas.remove(at)
  }

  @lemmas.push(Entry { name, rule, applied })
}

fn Model.show(self, name: Str) -> Text {
  lemma = @lemma(name)
  origin =
    lemma.applied.map(names => "proved" + names.map(used => " {used}").join("")) else "assumed"
  state = @state(name)
  var reply = "lemma {name} {lemma.rule.text()}\n{origin}\n"
  if state != "standing" { reply += "{state}\n" }
  if state == "suspended" {
    supports = @supports(name)
    reply += "because {@withdrawn.filter(other => supports.has(other)).sorted().join(" ")}\n"
  }

  reply + "OK"
}

fn Model.scan(self, goal: Written, names_in_use: [Text], from: Text?) -> Text {
  var reply = ""
  for lemma in @lemmas.sorted_by(lemma => lemma.name[..]) {
    if from is some(start) and lemma.name < start { continue }
    if @state(lemma.name) != "standing" { continue }
    bindings = unifier(lemma.rule.apart_from(names_in_use).conclusion, goal) else continue
    reply += line_with("match {lemma.name}", bindings)
  }

  reply + "OK"
}

fn Model.listing(self, word: Str, from: Text?, is_listed: fn(Entry) -> Bool fails Refused) -> Text {
  var reply = ""
  for lemma in @lemmas.sorted_by(lemma => lemma.name[..]) {
    if from is some(start) and lemma.name < start { continue }
    if is_listed(lemma) { reply += "{word} {lemma.name} {@state(lemma.name)}\n" }
  }

  reply + "OK"
}

pub fn Model.reply(edit self, edit attempt: Attempt, command: Command) -> Text {
  match command {
    :add(name, rule) => {
      @store(name, rule, none)
      "OK"
    }
    :show(name) => @show(name)
    :find(goal, from) => @scan(goal, goal.names(), from)
    :goal(rule) => {
      attempt.savepoints = [Savepoint { rule, goals: [rule.conclusion], applied: [] }]
      attempt.progress()
    }
    :goals => attempt.progress()
    :search(goal, from) => @scan(attempt.latest().goal(goal), attempt.latest().names(), from)
    :apply(name, goal) => {
      names_in_use = attempt.latest().names()
      @refuse_unless_standing(name)
      attempt.step(@lemma(name).rule.apart_from(names_in_use), goal, name)
    }
    :use(number, goal) => {
      hypothesis = attempt.latest().rule.premises.get(number - 1) else fail refused("no_hypothesis")
      attempt.step(Rule { premises: [], conclusion: hypothesis }, goal, none)
    }
    :back(savepoint) => {
      if attempt.savepoints.is_empty() { fail refused("no_session") }
      to = savepoint else (attempt.savepoints.size - 2)
      if attempt.savepoints.get(to) is none { fail refused("no_savepoint") }
      attempt.savepoints.truncate(to + 1)
      attempt.progress()
    }
    :commit(name) => {
      latest = attempt.latest()
      if not latest.goals.is_empty() { fail refused("open_goals") }
      for used in latest.applied { @refuse_unless_standing(used) }
      @store(name, latest.rule.generalized(), latest.applied)
      @show(name)
    }
    :basis(name, from) => {
      names = @supports(name) + [name]
      @listing("basis", from, lemma => lemma.applied is none and names.has(lemma.name))
    }
    :dependents(name, from) => {
      _ = @lemma(name)
      @listing("dependent", from, lemma => @supports(lemma.name).has(name))
    }
    :withdraw(name) => @set_withdrawn(name, true)
    :restore(name) => @set_withdrawn(name, false)
    :mistyped(keyword, _) => {
      if keyword.trim().upper_ascii() == "GOAL" { attempt.savepoints = [] }
      fail refused("syntax")
    }
  }
}
