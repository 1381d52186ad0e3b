// The fields for one step of an announcement.
import ../step { Step }

table Kind        | label: Str             | example: Step {
  add             | "Move up"              | :add(3)
  make_way        | "Make way"             | :make_way(13, 4)
  double          | "Double"               | :double
  double_less_one | "Double, take away 1"  | :double_less_one
  triple          | "Triple"               | :triple
  double_evens    | "Evens double"         | :double_evens
  reverse_blocks  | "Reverse blocks"       | :reverse_blocks(6)
  halve_fours     | "Multiples of 4 halve" | :halve_fours
}

table kind_of(chosen: Step) -> Kind {
  :add(_)            => :add
  :make_way(_, _)    => :make_way
  :double            => :double
  :double_less_one   => :double_less_one
  :triple            => :triple
  :double_evens      => :double_evens
  :reverse_blocks(_) => :reverse_blocks
  :halve_fours       => :halve_fours
}

// Every field is a list of choices, so there's no way to enter a step that isn't allowed.
pub view StepEditor(name: Str, chosen: Step, on.choose: Step) {
  <select aria-label={name} value={kind_of(chosen)} on.change={on.choose(value.example)}>
    for kind in Kind.all { <option value={kind.name}>{kind.label}</option> }
  </select>
  match chosen {
    :add(distance) => {
      <Number
        word="by"
        name={name}
        number={distance}
        low={1}
        high={9}
        on.choose={on.choose(:add(value))}
      />
    }
    :make_way(first, distance) => {
      <Number
        word="from"
        name={name}
        number={first}
        low={1}
        high={60}
        on.choose={on.choose(:make_way(value, distance))}
      />
      <Number
        word="by"
        name={name}
        number={distance}
        low={1}
        high={9}
        on.choose={on.choose(:make_way(first, value))}
      />
    }
    :reverse_blocks(size) => {
      <Number
        word="of"
        name={name}
        number={size}
        low={2}
        high={12}
        on.choose={on.choose(:reverse_blocks(value))}
      />
    }
    else => {}
  }
}

view Number(word: Str, name: Str, number: Int, low: Int, high: Int, on.choose: Int) {
  <span aria-hidden="true">{word}</span>
  <select aria-label="{name} {word}" value={number} on.change={on.choose(value)}>
    for choice in low..=high { <option value="{choice}">{choice}</option> }
  </select>
}
