// A mark for each of a plan's sixty years, which puts that year on show.
import icons { Icon }
import widgets/list_keys
import ../desk
import ../model/comparison { Side }
import ../model/ending { Kind }
import ../model/odds { Odds }
import ../model/prospect { YearNumber, number_of, run_of, season_of, year_count }
import ../model/trial { Trial }
import ../model/weather { Season, pattern_count }
import ../words

pub view Marks(side: Side, odds: Odds) {
  // Tab stops at just one of the sixty: the one that has the focus, or else the year on show.
  var focused: YearNumber? = none

  <div class="marks" role="toolbar" aria-label="{side.label}'s sixty years">
    for season in Season.all {
      <span class="season" aria-hidden="true">{season.label}</span>
      <div class="runs">
        for run in 1..=pattern_count {
          number = number_of(season, run)
          <button
            id="year-{side.name}-{number}"
            class="plain mark {odds.trials[number].kind.name}"
            tabindex={if number == (@focused else desk.year_on_show) { 0 } else { -1 }}
            aria-label="{side.label}, {describe(number, odds.trials[number])}"
            aria-pressed={number == desk.year_on_show}
            data-run={run}
            data-tip={describe(number, odds.trials[number])}
            on.click={desk.change(it => it = it.showing(number))}
            on.focus={@focused = number}
            on.blur={@focused = none}
            on.keydown={
              next = neighbor(number, event.key) else return
              event.prevent_default()
              Window.focus("year-{side.name}-{next}")
            }
          >
            <Symbol kind={odds.trials[number].kind}/>
          </button>
        }
      </div>
    }
    <span class="season ruler" aria-hidden="true">"Run"</span>
    <div class="runs ruler" aria-hidden="true">
      for run in 1..=pattern_count { <span>"{run}"</span> }
    </div>
  </div>
  <ul class="key kinds" aria-label="Key to {side.label}'s years">
    for kind in Kind.all {
      <li>
        <span class="mark {kind.name}"><Symbol kind={kind}/></span>
        <span><b>"{odds.count(kind)} {kind.label}"</b>": {meaning(kind)}"</span>
      </li>
    }
  </ul>
  <p class="hint on-show">
    "On show is {describe(desk.year_on_show, odds.trials[desk.year_on_show])}."
  </p>
}

fn describe(number: YearNumber, tried: Trial) -> Text {
  (days, cost) = (words.days_with_noun(tried.quote), words.cost(tried.quote))
  "{words.year(number)}: {tried.kind.label}, {days}, {cost}"
}

// Left and right go through the runs, and up and down through the seasons.
fn neighbor(number: YearNumber, key: Str) -> Int? {
  if list_keys.move_for(key, :row) is some(move) {
    return list_keys.item_after(move, number, year_count, :stop, _ => true)
  }

  move = try list_keys.move_for(key, :column)
  row = try list_keys.item_after(move, Int(season_of(number)), Season.all.size, :stop, _ => true)
  number_of(Season.all[row], run_of(number))
}

view Symbol(kind: Kind) {
  match kind {
    :frosted => <Icon name={icons.x}/>
    :not_hard => <Icon name={icons.droplet}/>
    :late => <Icon name={icons.hourglass}/>
    :good => <Icon name={icons.check}/>
  }
}

table meaning(kind: Kind) -> Str {
  :frosted  => "loses a course"
  :not_hard => "unlaid or tender on 30 Jul"
  :late     => "not up by 31 Dec"
  :good     => "the other three are bad years"
}
