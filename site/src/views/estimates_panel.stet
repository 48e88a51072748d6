// The model's rules in words, each beside the estimates that it runs on.
import ../desk
import ../model/curing
import ../model/estimates { Estimates, never_light }
import ../model/plan { Mortar, course_height_cm }
import ../model/weather { Weather }
import ../words
import ./dial { Dial, range_of }

live current = desk.scenario.estimates

fn set(make_change: pure fn(edit Estimates)) { desk.change(it => make_change(edit it.estimates)) }

pub view EstimatesPanel() {
  <section id="estimates" class="panel report" aria-label="Rules and estimates">
    <header>
      <h2>
        "Rules and estimates "
        <small>
          "Every number here is invented. Put in your own, and check them with your lime supplier."
        </small>
      </h2>
      <button class="small" disabled={@current == Estimates {}} on.click={desk.restore_estimates()}>
        "Restore the estimates"
      </button>
    </header>
    <div class="rules"><Curing/><Hardening/><Frost/><Labor/><MortarPrices/></div>
  </section>
}

view Rule(title: Str, children: view()) {
  <div class="rule controls">
    <h3>{title}<span class="badge warning">"Estimate"</span></h3>
    children()
  </div>
}

view Curing() {
  <Rule title="Curing">
    <p>
      "Each day, a tender course collects part of a curing day. A warm, damp day gives a whole one. "
      "A cooler day gives less, and so does a dry one."
    </p>
    <Dial
      label="Curing stops at"
      number={@current.stall}
      range={range_of<estimates.StallTemperature>}
      reading="{@current.stall} °C mean"
      on.turn={set(it => it.stall = value)}
    />
    <Dial
      label="Full speed from"
      number={@current.ideal}
      range={range_of<estimates.IdealTemperature>}
      reading="{@current.ideal} °C mean"
      on.turn={set(it => it.ideal = value)}
    />
    <Dial
      label="A dry day is worth"
      number={@current.dry_share}
      range={range_of<estimates.DryShare>}
      step={5}
      reading="{@current.dry_share}%"
      on.turn={set(it => it.dry_share = value)}
    />
    <Worth/>
  </Rule>
}

view Worth() {
  <p class="hint">"So a damp day is worth:"</p>
  <ul class="worth">
    for degrees in [4, 8, 12, 16, 20] {
      gain = curing.gain(Weather { low: 0, mean: degrees * 10, is_damp: true }, @current)
      <li>"{gain}% "<i style.height="{gain / 2}%"></i>"{degrees} °C"</li>
    }
  </ul>
}

view Hardening() {
  <Rule title="Hardening">
    <p>
      "A course is tender from its first stone until its newest mortar has collected this many "
      "curing days. NHL is natural hydraulic lime."
    </p>
    for mortar in Mortar.all {
      days = @current.curing_days(mortar)
      <Dial
        label="{mortar.label} needs"
        number={days}
        range={range_of<estimates.CuringDays>}
        reading={days.with_noun("day", "days")}
        on.turn={set_curing_days(mortar, value)}
      />
    }
  </Rule>
}

fn set_curing_days(mortar: Mortar, days: Int) { set(it => it.curing_days(mortar) = days) }

view MortarPrices() {
  <Rule title="Mortar prices">
    <p>
      "Mortar is priced for a meter of one course, which is {course_height_cm} cm high. Building "
      "and rework pay the same."
    </p>
    for mortar in Mortar.all {
      price = @current.mortar_price(mortar)
      <Dial
        label="{mortar.label} costs"
        number={price}
        range={range_of<estimates.MortarPrice>}
        reading="{words.pounds(price)} a meter"
        on.turn={set_mortar_price(mortar, value)}
      />
    }
  </Rule>
}

fn set_mortar_price(mortar: Mortar, price: Int) { set(it => it.mortar_price(mortar) = price) }

view Frost() {
  <Rule title="Frost and covers">
    <p>
      "A course is damaged exactly when frost finds it tender and uncovered. Covers go to the "
      "highest tender courses first, each to one stretch of one course."
    </p>
    <Dial
      label="Frost at or below"
      number={@current.frost}
      range={range_of<estimates.FrostTemperature>}
      reading={words.degrees(@current.frost * 10)}
      on.turn={set(it => it.frost = value)}
    />
    <Dial
      label="Cover up within"
      number={@current.cover_margin}
      range={range_of<estimates.CoverMargin>}
      reading="{@current.cover_margin} °C of frost"
      on.turn={set(it => it.cover_margin = value)}
    />
    <Dial
      label="A cover's length"
      number={@current.cover_length}
      range={range_of<estimates.CoverLength>}
      reading="{@current.cover_length} m"
      on.turn={set(it => it.cover_length = value)}
    />
    <Dial
      label="Using a cover"
      number={@current.cover_price}
      range={range_of<estimates.CoverPrice>}
      reading="{words.pounds(@current.cover_price)} a night"
      on.turn={set(it => it.cover_price = value)}
    />
    <p class="hint">
      "A course is covered from end to end or not at all, even while it's half laid."
    </p>
  </Rule>
}

view Labor() {
  <Rule title="Work and rework">
    <p>
      "Once the wall is up, a frosted course takes whole days to rake out and repoint. It's tender "
      "from the first of them, and starts over if it's frosted again. Its cost is booked on the "
      "night of the frost."
    </p>
    <Dial
      label="A mason lays"
      number={@current.laying_pace}
      range={range_of<estimates.Pace>}
      reading="{@current.laying_pace} m a day"
      on.turn={set(it => it.laying_pace = value)}
    />
    <Dial
      label="A mason repoints"
      number={@current.repair_pace}
      range={range_of<estimates.Pace>}
      reading="{@current.repair_pace} m a day"
      on.turn={set(it => it.repair_pace = value)}
    />
    <Dial
      label="A mason costs"
      number={@current.wage}
      range={range_of<estimates.Wage>}
      step={10}
      reading="{words.pounds(@current.wage)} a day"
      on.turn={set(it => it.wage = value)}
    />
    <Dial
      label="Working week"
      number={@current.work_week}
      range={range_of<estimates.WorkWeek>}
      reading={@current.work_week.with_noun("day", "days")}
      on.turn={set(it => it.work_week = value)}
    />
    <Dial
      label="No work below"
      number={@current.coldest_work}
      range={range_of<estimates.WorkTemperature>}
      reading="{@current.coldest_work} °C mean"
      on.turn={set(it => it.coldest_work = value)}
    />
    <LightRepair/>
  </Rule>
}

view LightRepair() {
  from = @current.light_repair_from

  <Dial
    label="A light repair from"
    number={from}
    range={range_of<estimates.LightRepairCure>}
    reading={if from == never_light { "Never" } else { "{from}% cured" }}
    on.turn={set(it => it.light_repair_from = value)}
  />
  <p class="hint">
    "A course that's complete, and at least this cured, on the night of its frost only has its face "
    "raked back. That takes half a whole repair's days, rounded down but at least one, and the same "
    "mortar. If either kind is frosted part-way, the course needs a whole repair."
  </p>
  <p class="hint">
    "A part-built course needs a whole repair, however cured. That takes in whatever is laid on it "
    "meanwhile, so such stone needs no covers, and a later frost adds nothing."
  </p>
}
