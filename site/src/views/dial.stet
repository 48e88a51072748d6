// A slider for a whole number, with a button at each end for a single step.
import icons { Icon }
import ./slider { Slider }

// `reading` is the number as a person would say it, with its unit.
pub view Dial(
  label: Str,
  number: Int,
  least: Int,
  most: Int,
  reading: Str,
  on.turn: Int,
  step: Int = 1,
) {
  <div class="dial">
    <span class="name" aria-hidden="true">{label}</span>
    <b class="reading" aria-hidden="true">{reading}</b>
    <button
      class="ghost icon"
      tabindex="-1"
      aria-label="{label}: step down"
      disabled={number <= least}
      on.click={on.turn(max(number - step, least))}
    >
      <Icon name={icons.minus}/>
    </button>
    <Slider
      class="slider"
      label={label}
      number={number}
      least={least}
      most={most}
      step={step}
      reading={reading}
      on.turn={on.turn(value)}
    />
    <button
      class="ghost icon"
      tabindex="-1"
      aria-label="{label}: step up"
      disabled={number >= most}
      on.click={on.turn(min(number + step, most))}
    >
      <Icon name={icons.plus}/>
    </button>
  </div>
}
