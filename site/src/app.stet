// The page has the builder's bench on one side, and what his code comes to on the other.
import widgets/dialog
import widgets/tabs
import widgets/toasts
import widgets/tooltips
import ./rules/report { Report }
import ./rules/tube { Tube }
import ./selection
import ./sizes
import ./views/cutting_list { CuttingList }
import ./views/editor { Editor }
import ./views/faults { Faults }
import ./views/guide { Guide }
import ./views/materials { Materials }
import ./views/peeled_zone { PeeledZone }
import ./views/section { Section }
import ./views/summary { Summary }
import ./views/top_bar { TopBar }
import ./views/tube_settings { TubeSettings }
import ./views/zone_table { ZoneTable }
import ./workshop

// Nothing undoes the loss of a whole frame, so the builder is always asked first.
claim before workshop.replace_frame(_) { dialog.confirm returned true }

// Nor can new code save a frame by some other way, and so go round that question.
claim never uses Storage.set except [
  workshop.replace_frame, workshop.change_tube, workshop.add_tube, workshop.remove_open_tube,
  workshop.put_material, workshop.remove_material, workshop.open_tube,
]

// The results are then inert, and the print styles leave them out.
live is_out_of_date = (workshop.current is none and sizes.mended is none)
  or sizes.refused is not none
  or sizes.misfit is not none
  or workshop.shown is none

// Results that aren't marked are for the open tube's code and materials, and for its saved sizes or
// the newer ones that are being typed. Every page test checks this after every event.
tested claim if workshop.shown is some(shown) and not @is_out_of_date {
  (shown.tube == workshop.tube or shown.tube == sizes.typed_tube)
    and every ply in shown.plies { workshop.materials.has(ply.material) }
}

view Page() {
  <div class="app">
    <TopBar/>
    <main>
      <tabs.Panel id="tubes" class="workspace">
        <Bench key={workshop.edition}/>
        <Preview/>
      </tabs.Panel>
    </main>
    <dialog.ConfirmDialog/>
    <tooltips.Tooltips/>
    <toasts.ToastList/>
  </div>
}

view Bench() {
  <div class="bench">
    <section class="layup">
      <h2>"Layup"</h2>
      <Editor key={workshop.tube.id}/>
      <Faults/>
      <Guide/>
    </section>
    <TubeSettings key={workshop.tube.id}/>
    <Materials/>
  </div>
}

view Preview() {
  <div class="preview">
    if @is_out_of_date { <OutOfDate/> }
    if workshop.shown is some(report) { <Results report={report}/> }
  </div>
}

view OutOfDate() {
  <p class="out-of-date">
    if workshop.shown is none {
      "{next_step()} to see this tube."
    } else if sizes.refused is some(setting) {
      "Out of date. Mend the field “{setting.label}”."
    } else if sizes.misfit is not none {
      "Out of date. Mend the taper."
    } else {
      "Out of date. This is the last layup that could be read."
    }
  </p>
}

fn next_step() -> Str {
  if workshop.problem is not none { return "Mend the code" }

  // A taper that has been mended isn't saved until its field is left.
  if sizes.misfit is none { "Leave the field" } else { "Mend the taper" }
}

view Results(report: Report) {
  <div class="results" inert={@is_out_of_date}>
    <PrintedHeading tube={report.tube}/>
    <Summary report={report}/>
    <Section report={report}/>
    if selection.zone is some(zone) { <PeeledZone zone={zone} plies={report.plies}/> }
    <CuttingList report={report}/>
    <ZoneTable report={report}/>
  </div>
}

// A printout has no tabs and no editor, so this says which tube it's for.
view PrintedHeading(tube: Tube) {
  <div class="printed-heading">
    <h2>"{tube.title()}, {tube.length} mm"</h2>
    <pre>{tube.code}</pre>
  </div>
}
