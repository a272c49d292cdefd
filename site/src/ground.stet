// How each kind of square is drawn and described.
import ../../share/grid { Grid }
import ../../share/survey { Focus, Ground, Status }

// The classes in style.css that give a square its color and texture.
pub fn pattern(ground: Ground) -> Literal {
  if ground.is_left_out { return "ground left-out" }
  match ground.status {
    :productive => productive_pattern(ground.finds)
    :not_sorted => "ground dotted"
    :empty => "ground cleared"
    :poorly_seen => if ground.clear_looks == 0 { "ground hatched" } else { "ground half-cleared" }
    :unwalked => "ground furrowed"
  }
}

table productive_pattern(finds: Int) -> Literal {
  1..=2  => "ground finds-1"
  3..=5  => "ground finds-2"
  6..=11 => "ground finds-3"
  else   => "ground finds-4"
}

pub fn summary(ground: Ground) -> Text {
  if ground.is_left_out { return "Left out" }
  match ground.status {
    :productive => "Productive, {ground.finds.with_noun("find", "finds")}"
    :poorly_seen if ground.clear_looks == 1 => "Poorly seen, one clear look"
    else => Text(ground.status.label)
  }
}

pub fn explanation(ground: Ground, has_struck_out: Bool) -> Text {
  if ground.is_left_out { return "This square isn't part of the survey." }
  text = explain(ground.status, has_clear_look: ground.clear_looks > 0)
  if not has_struck_out { return text }
  if ground.status is :unwalked { return "Every search of this square has been struck out." }
  "{text} That leaves aside what's struck out."
}

table explain(status: Status, has_clear_look: Bool) -> Str {
  :productive  | true  => "Pottery has turned up here."
  :productive  | false => "Pottery turned up even though the soil was hard to see, so there may be more."
  :not_sorted  | _     => "Some finds here haven't been sorted yet."
  :empty       | _     => "At least two people saw the soil clearly, and nobody found anything."
  :poorly_seen | true  => "One person saw the soil clearly and found nothing. It takes a second to call it empty."
  :poorly_seen | false => "Nothing has been found, but nobody has seen the soil clearly."
  :unwalked    | _     => "Nobody has searched this square yet."
}

// Why a square is worth a second look.
pub fn doubt(ground: Ground) -> Text {
  if ground.finds > 0 {
    return "{ground.finds.with_noun("find", "finds")}, but no clear look"
  }

  if ground.clear_looks == 0 { "No clear look yet" } else { "Only one clear look" }
}

pub fn count(grounds: [Ground], status: Status) -> Int {
  grounds.count(ground => ground.status == status and not ground.is_left_out)
}

pub fn progress(grounds: [Ground]) -> Text {
  total = grounds.count(ground => not ground.is_left_out)
  walked = total - count(grounds, :unwalked)
  finds = grounds.sum(ground => ground.finds)
  "{walked} of {total.with_noun("square", "squares")} walked · {finds.with_noun("find", "finds")}"
}

// A small picture of a whole field. `grounds` is in reading order.
pub view Thumbnail(layout: Grid, grounds: List<Ground>) {
  <span
    class="thumbnail"
    aria-hidden="true"
    style.--columns={layout.columns}
    style.--rows={layout.rows}
  >
    for index, ground in grounds key index { <i class={pattern(ground)}></i> }
  </span>
}

// The map's key, with how many squares there are of each kind.
pub view Legend(grounds: List<Ground>) {
  <dl class="legend">
    for status in Status.all if status is not :not_sorted {
      <div>
        <dt>{status.label}</dt>
        <dd class="tally">"{count(grounds, status)}"</dd>
        <dd class="samples"><Samples status={status}/></dd>
      </div>
    }
  </dl>
}

view Samples(status: Status) {
  match status {
    :productive => {
      <span>
        for finds in [1, 3, 6, 12] { <i class={productive_pattern(finds)}></i> }
        "Few to many"
      </span>
    }
    :not_sorted => <span><i class="ground dotted"></i>"Has unsorted finds"</span>
    :empty => <span><i class="ground cleared"></i>"Two clear looks"</span>
    :poorly_seen => {
      <span><i class="ground half-cleared"></i>"One clear look"</span>
      <span><i class="ground hatched"></i>"No clear look"</span>
    }
    :unwalked => <span><i class="ground furrowed"></i>"No search yet"</span>
  }
}
