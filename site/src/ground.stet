// How each kind of square is drawn and described.
import ../../share/grid { Grid }
import ../../share/survey { Focus, Ground, Status }
import ../../src/board { Tile }

// A square as it is in the view that its board is for.
pub fn in_view(tile: Tile) -> Ground { tile.in_period else tile.ground }

// Such as "finds" or "Roman finds".
pub fn finds_noun(focus: Focus) -> Text {
  if focus is :all_finds { "finds" } else { "{focus.label} finds" }
}

// Such as "1 find" or "5 Roman finds".
pub fn finds_text(finds: Int, focus: Focus) -> Text {
  one: Text = if focus is :all_finds { "find" } else { "{focus.label} find" }
  finds.with_noun(one, finds_noun(focus))
}

// Such as "Finds" or "Roman finds".
pub fn finds_heading(focus: Focus) -> Text {
  if focus is :all_finds { "Finds" } else { finds_noun(focus) }
}

fn status_label(status: Status, focus: Focus) -> Text {
  if status is :empty and focus is not :all_finds {
    "No {finds_noun(focus)}"
  } else {
    Text(status.label)
  }
}

// The classes in style.css that give a square its color and texture.
pub fn pattern(ground: Ground) -> Literal {
  if ground.is_left_out { return "ground left-out" }
  match ground.status {
    :productive => productive_pattern(ground.finds)
    :not_sorted => "ground dotted"
    :empty => "ground cleared"
    :poorly_seen => if ground.clear_looks == 0 { "ground hatched" } else { "ground half-cleared" }
    :unwalked => "ground furrowed"
  }
}

table productive_pattern(finds: Int) -> Literal {
  1..=2  => "ground finds-1"
  3..=5  => "ground finds-2"
  6..=11 => "ground finds-3"
  else   => "ground finds-4"
}

pub fn summary(ground: Ground) -> Text {
  if ground.is_left_out { return "Left out" }
  match ground.status {
    :productive => "Productive, {finds_text(ground.finds, ground.focus)}"
    :poorly_seen if ground.clear_looks == 1 => "Poorly seen, one clear look"
    else => status_label(ground.status, ground.focus)
  }
}

pub fn explanation(ground: Ground, has_struck_out: Bool) -> Text {
  if ground.is_left_out { return "This square isn't part of the survey." }
  has_clear_look = ground.clear_looks > 0
  text = if ground.focus is :all_finds {
    Text(explain(ground.status, has_clear_look))
  } else {
    explain_period(ground.status, has_clear_look, ground.focus.label)
  }

  if not has_struck_out { return text }
  if ground.status is :unwalked { return "Every search of this square has been struck out." }
  "{text} That leaves aside what's struck out."
}

table explain(status: Status, has_clear_look: Bool) -> Str {
  :productive  | true  => "Pottery has turned up here."
  :productive  | false => "Pottery turned up even though the soil was hard to see, so there may be more."
  :not_sorted  | _     => "Some finds here haven't been sorted yet."
  :empty       | _     => "At least two people saw the soil clearly, and nobody found anything."
  :poorly_seen | true  => "One person saw the soil clearly and found nothing. It takes a second to call it empty."
  :poorly_seen | false => "Nothing has been found, but nobody has seen the soil clearly."
  :unwalked    | _     => "Nobody has searched this square yet."
}

fn explain_period(status: Status, has_clear_look: Bool, period: Str) -> Text {
  match (status, has_clear_look) {
    (:productive, true) => "{period} pottery has turned up here."
    (:productive, false) =>
      "{period} pottery turned up even though the soil was hard to see, so there may be more."
    (:not_sorted, _) => "Some finds here haven't been sorted yet, and they may be {period}."
    (:empty, _) =>
      "At least two people saw the soil clearly. Any finds have been sorted, and none as {period}."
    (:poorly_seen, true) => "Nothing {period} has been found, but only one person has seen the soil clearly. It takes a second to be sure."
    (:poorly_seen, false) =>
      "Nothing {period} has been found, but nobody has seen the soil clearly."
    (:unwalked, _) => "Nobody has searched this square yet, for {period} finds or any others."
  }
}

// Why a square is worth a second look.
pub fn doubt(ground: Ground) -> Text {
  if ground.finds > 0 {
    return "{finds_text(ground.finds, ground.focus)}, but no clear look"
  }

  if ground.status is :not_sorted { return "Not sorted yet, and no clear look" }
  if ground.clear_looks == 0 { "No clear look yet" } else { "Only one clear look" }
}

pub fn count(grounds: [Ground], status: Status) -> Int {
  grounds.count(ground => ground.status == status and not ground.is_left_out)
}

pub fn progress(grounds: [Ground], focus: Focus) -> Text {
  total = grounds.count(ground => not ground.is_left_out)
  walked = total - count(grounds, :unwalked)
  finds = grounds.sum(ground => ground.finds)
  "{walked} of {total.with_noun("square", "squares")} walked · {finds_text(finds, focus)}"
}

// A small picture of a whole field. `grounds` is in reading order.
pub view Thumbnail(layout: Grid, grounds: List<Ground>) {
  <span
    class="thumbnail"
    aria-hidden="true"
    style.--columns={layout.columns}
    style.--rows={layout.rows}
  >
    for index, ground in grounds key index { <i class={pattern(ground)}></i> }
  </span>
}

// The map's key, with how many squares there are of each kind.
pub view Legend(grounds: List<Ground>, focus: Focus) {
  <dl class="legend">
    for status in Status.all if status is not :not_sorted or focus is not :all_finds {
      <div>
        <dt>{status_label(status, focus)}</dt>
        <dd class="tally">"{count(grounds, status)}"</dd>
        <dd class="samples"><Samples status={status} focus={focus}/></dd>
      </div>
    }
  </dl>
}

view Samples(status: Status, focus: Focus) {
  match status {
    :productive => {
      <span>
        for finds in [1, 3, 6, 12] { <i class={productive_pattern(finds)}></i> }
        "Few to many"
      </span>
      if focus is not :all_finds { <span>"Counting only {finds_noun(focus)}"</span> }
    }
    :not_sorted => <span><i class="ground dotted"></i>"May have {finds_noun(focus)}"</span>
    :empty => <span><i class="ground cleared"></i>"Two clear looks"</span>
    :poorly_seen => {
      <span><i class="ground half-cleared"></i>"One clear look"</span>
      <span><i class="ground hatched"></i>"No clear look"</span>
    }
    :unwalked => <span><i class="ground furrowed"></i>"No search yet"</span>
  }
}
