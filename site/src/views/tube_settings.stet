// The tube's name and size, and the shop's rule for edges.
import browser
import ../rules/mandrel { Misfit }
import ../sizes { Setting }
import ../workshop
import ./field { Field }
import ./field_undo

table explain(misfit: Misfit) -> Str {
  :no_length    => "The taper has no length. It has to start before it ends."
  :off_the_tube => "The taper is off the tube. It has to end within the tube's length."
  :too_steep    => "The taper is too steep. The diameter may change by at most 1 mm in every 5 mm."
}

pub view TubeSettings() {
  live name_undo = field_undo.until_rewritten("tube-name", workshop.tube.name)

  <section on.mount={window.on_beforeprint(_ => sizes.submit_all())}>
    <h2>"Tube"</h2>
    <div class="fields tube-fields">
      <label class="tube-name">
        "Name"
        <input
          key={@name_undo.key}
          id="tube-name"
          autocomplete="off"
          value={workshop.tube.name}
          on.input={workshop.change_tube((edit it) => it.name = copy value)}
        />
      </label>
      for setting in Setting.all {
        <SettingField setting={setting}/>
        if setting == :taper_to and sizes.misfit is some(found) {
          <p class="misfit danger" role="alert">{explain(found)}</p>
        }
      }
    </div>
    <p class="footnote">
      "A place is underlined if more than {workshop.tube.most_ending.with_noun("ply ends", "plies end")} "
      "within {workshop.tube.ending_within} mm."
    </p>
  </section>
}

view SettingField(setting: Setting) {
  live saved_text: Text = sizes.saved_text(setting)
  live undo = field_undo.until_rewritten(setting.name, @saved_text)

  // This also runs as the field appears, which drops what was typed for the last tube or frame.
  task follow_saved {
    restart on @saved_text

    sizes.set_text(setting, @saved_text)
  }

  <Field
    key={@undo.key}
    id={setting.name}
    label={setting.label}
    text={sizes.typed.text(setting.name)}
    problem={sizes.problems.get(setting.name)}
    on.type={sizes.set_text(setting, value)}
    inputmode="decimal"
    placeholder={setting.blank}
    on.change={sizes.submit(setting)}
    // There's no change if a size was saved for a printout, and has then been typed back.
    on.blur={sizes.submit(setting)}
  />
}
