// My own's speeds and pace, and how to measure them.
import ../rules/body { Limb, Skill }
import ../rules/drummer { Speeds, max_speed, min_speed }
import ../studio
import ./typed

live chosen = studio.current.drummer

fn set_run(limb: Limb, text: Str) {
  speeds = @chosen.speeds(limb)
  advice = "Choose a run speed from {min_speed} to {max_speed}."
  next = typed.number(text, advice, bpm => speeds.with_run(bpm)) else return
  studio.set_drummer(@chosen.with_speeds(limb, next))
}

fn set_double(limb: Limb, text: Str) {
  speeds = @chosen.speeds(limb)
  advice = "Choose a double speed from {speeds.run} to {max_speed}. It can't be below the run."
  next = typed.number(text, advice, bpm => speeds.with_double(bpm)) else return
  studio.set_drummer(@chosen.with_speeds(limb, next))
}

pub view OwnFigures() {
  <div class="speeds" role="group" aria-label="Speeds, in bpm of sixteenths">
    <span>"bpm of 16ths"</span>
    <span class="heading">"Run"</span>
    <span class="heading">"Double"</span>
    for limb in Limb.all {
      Speeds { run, double } = @chosen.speeds(limb)
      name = limb.label[..1].upper_ascii() + limb.label[1..]
      <span class="name limb-{limb.name}">{name}</span>
      <input
        inputmode="numeric"
        aria-label="{name} run"
        value="{run}"
        on.change={set_run(limb, value)}
      />
      <input
        inputmode="numeric"
        aria-label="{name} double"
        value="{double}"
        on.change={set_double(limb, value)}
      />
    }
    <label for="pace">"Travel pace"</label>
    <select
      id="pace"
      value={@chosen.pace()}
      on.change={studio.set_drummer(@chosen.with_pace(value))}
    >
      for skill in Skill.all { <option value={skill.name}>{skill.label}</option> }
    </select>
  </div>
  <p>
    "With a metronome, play four even strokes to each click, with one limb on one drum or pedal. "
    <b>"Run"</b>
    " is the highest bpm that you can keep up. "
    <b>"Double"</b>
    " is the highest at which you can play just the first two of each four."
  </p>
}
