// What the customers say, and how figures are written.
import ./rules/dressing { Cover, Dressing }
import ./rules/order_book { Loss }
import ./rules/orders { Order, Stars, Verdict, weigh }
import ./rules/stair { StepNumber }

pub fn speed(centimeters_a_second: Int) -> Text {
  "{(F64(centimeters_a_second) / 100.0).to_fixed(1)} m/s"
}

pub fn kilos(doubled_area: Int) -> Text { "{weigh(doubled_area).to_fixed(1)} kg" }

pub fn stars(earned: Stars) -> Text { "★".repeat(earned) + "☆".repeat(3 - earned) }

expect speed(347) == "3.5 m/s" and kilos(24_600) == "12.3 kg" and stars(2) == "★★☆"

// Names each of these steps once, from the top down.
pub fn steps(numbers: [StepNumber]) -> Text {
  var names = numbers.sorted().chunks_by(step => step).map(same => "{same[0]}")
  last = names.pop() else panic("there's no step to name")
  if names.is_empty() { "Step {last}" } else { "Steps {names.join(", ")} and {last}" }
}

expect steps([3]) == "Step 3" and steps([3, 3]) == "Step 3"
expect steps([3, 2, 3]) == "Steps 2 and 3" and steps([10, 8, 9]) == "Steps 8, 9 and 10"

// As in "straw on 1–2, 5–24; iron on 3". It's empty if the stair is bare.
pub fn covers(dressing: Dressing) -> Text {
  laid = [Cover.straw, :iron].filter(cover => dressing.count(cover) > 0)
  laid.map(cover => "{cover.name} on {runs(dressing, cover).join(", ")}").join("; ")
}

fn runs(dressing: Dressing, cover: Cover) -> List<Text> {
  var found = List<Text>(), first = 1
  for same in dressing.covers.chunks_by(laid => laid) {
    last = first + same.size - 1
    if same[0] == cover {
      found.push(if first == last { "{first}" } else { "{first}–{last}" })
    }

    first = last + 1
  }

  found
}

pub fn loss(lost: Loss) -> Text {
  match lost {
    :game => "Your saved game couldn't be read, so it was replaced with a fresh one."
    :block(order) =>
      "The {order.customer}'s saved block couldn't be read, so it was replaced with a fresh one."
    :stars(order) => "The {order.customer}'s best stars couldn't be read, so they were lost."
  }
}

pub table request(order: Order) -> Str {
  :miller  => "My last millstone had corners. The flour had corners."
  :duchess => "One egg for the lawn. The peacocks need something to aspire to."
  :giant   => "Door keeps shutting. Want doorstop. Pointy."
  :abbot   => "An Easter egg, and a big one. Waste is a sin."
  :carter  => "Granite, please. You should see the state of the roads."
  :admiral => "My flagship keeps launching itself. Bring me a chock!"
}

pub table advice(order: Order) -> Str {
  :miller  => "Sandstone is soft. Keep it tumbling, and it rounds itself."
  :duchess => "Land it on the corners that stick out past the chalk."
  :giant   => "Slate shrugs off small knocks, then splits flat. Make one big cut."
  :abbot   => "There's little weight to spare, so go gently."
  :carter  => "Granite needs hard knocks. Give it speed and spin."
  :admiral => "Flint splits deep. Land it nearly flat, and spare the tip."
}

pub table reply(order: Order, verdict: Verdict) -> Str {
  _        | :too_light => "Where's the rest of it? Oh. On the stairs."
  _        | :unlike    => "That is a rock. I could have found a rock."
  _        | :sold(1)   => "If I squint, I can see it. Very well."
  _        | :sold(2)   => "Handsome work. Why is your apprentice out of breath?"
  :miller  | _          => "Round as a cheese! You must have toiled for weeks."
  :duchess | _          => "Exquisite. One sees the patience in every stroke."
  :giant   | _          => "Pointy! Door will never shut again."
  :abbot   | _          => "A miracle. And I thought that noise was thunder."
  :carter  | _          => "Perfect. It's as if it had been road tested."
  :admiral | _          => "Splendid! The fleet is going nowhere."
}
