// Who is playing, on what kit, and how the work is shared among the limbs.
import ../rules/body { Limb, Skill }
import ../rules/drummer { Drummer, Grip }
import ../rules/kit { Kit }
import ../rules/layouts { Layout }
import ../rules/placing
import ../rules/song { Song }
import ../shown
import ../studio
import ./figures { OwnFigures }

fn use_kit(next: Kit) { studio.change_to(Song { ..studio.current, kit: next }) }

pub view Setup() {
  <section class="panel setup" aria-label="Drummer and kit">
    <DrummerChoice/>
    <KitChoice/>
    <Workload/>
  </section>
}

view DrummerChoice() {
  live now = studio.current.drummer

  <div class="part">
    <h2 id="skill-title">"Your drummer"</h2>
    <div class="segmented" role="group" aria-labelledby="skill-title">
      for skill in Skill.all {
        <button
          type="button"
          aria-pressed={@now.skill() == skill}
          on.click={studio.set_drummer(@now.with_skill(skill))}
        >
          {skill.label}
        </button>
      }
      <button
        type="button"
        aria-pressed={@now.skill() is none}
        on.click={studio.set_drummer(@now.as_own())}
      >
        "My own"
      </button>
    </div>
    if @now.skill() is none {
      <OwnFigures/>
    } else {
      (hand, foot) = (@now.speeds(:right_hand), @now.speeds(:right_foot))
      <p>
        <span>
          "Plays sixteenths up to {hand.run} bpm with one hand, and {foot.run} with one foot."
        </span>
        " "
        <span>"Doubles go up to {hand.double} and {foot.double}."</span>
      </p>
    }
    <div class="segmented" role="group" aria-label="Grip">
      for grip in Grip.all {
        <button
          type="button"
          aria-pressed={@now.grip == grip}
          on.click={studio.set_drummer(Drummer { ..@now, grip })}
        >
          {grip.label}
        </button>
      }
    </div>
  </div>
}

view KitChoice() {
  live now = studio.current.kit

  <div class="part">
    <h2 id="layout-title">"Their kit"</h2>
    <div class="segmented" role="group" aria-labelledby="layout-title">
      for layout in Layout.all {
        spots = layout.kit().spots
        <button
          type="button"
          aria-pressed={@now.spots == spots}
          on.click={use_kit(Kit { ..@now, spots })}
        >
          {layout.label}
        </button>
      }
    </div>
    <label>
      // Space is this switch's only key, so here it doesn't start the loop.
      <input
        type="checkbox"
        role="switch"
        checked={@now.has_double_pedal}
        on.change={use_kit(placing.with_double_pedal(@now, checked))}
        on.keydown.space={event.stop_propagation()}
      />
      "Double kick pedal"
    </label>
  </div>
}

view Workload() {
  <div class="part">
    <h2>"Strokes per loop"</h2>
    <ul class="workload">
      for limb in Limb.all {
        strokes = shown.sticking.part_of(limb).size
        <li class="limb-{limb.name}">
          <div class="name">{limb.label}</div>
          <div class="bar">
            <div style.width="{strokes * 100 / shown.song.pattern.length()}%"></div>
          </div>
          <div class="number">{strokes}</div>
        </li>
      }
    </ul>
  </div>
}
