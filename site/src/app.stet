// The page has the builder's bench on one side, and what his code comes to on the other.
import widgets/dialog
import widgets/tabs
import widgets/toasts
import widgets/tooltips
import ./results
import ./rules/report { Report }
import ./rules/tube { Tube }
import ./selection
import ./views/cutting_list { CuttingList }
import ./views/editor { Editor }
import ./views/faults { Faults }
import ./views/guide { Guide }
import ./views/materials { Materials }
import ./views/peeled_zone { PeeledZone }
import ./views/section { Section }
import ./views/summary { Summary }
import ./views/top_bar { TopBar }
import ./views/tube_settings { TubeSettings }
import ./views/zone_table { ZoneTable }
import ./workshop

// Nothing undoes the loss of a whole frame, so the builder is always asked first.
claim before workshop.replace_frame(_) { dialog.confirm returned true }

// Nor can new code save a frame by some other way, and so go round that question.
claim never uses Storage.set except [
  workshop.replace_frame, workshop.change_tube, workshop.add_tube, workshop.remove_open_tube,
  workshop.put_material, workshop.remove_material, workshop.open_tube,
]

view Page() {
  <div class="app">
    <TopBar/>
    <main>
      <tabs.Panel id="tubes" class="workspace">
        <Bench key={workshop.edition}/>
        <Preview/>
      </tabs.Panel>
    </main>
    <dialog.ConfirmDialog/>
    <tooltips.Tooltips/>
    <toasts.ToastList/>
  </div>
}

view Bench() {
  <div class="bench">
    <section class="layup">
      <h2>"Layup"</h2>
      <Editor key={workshop.tube.id}/>
      <Faults/>
      <Guide/>
    </section>
    <TubeSettings key={workshop.tube.id}/>
    <Materials/>
  </div>
}

view Preview() {
  <div class="preview">
    if results.mark is some(words) { <p class="out-of-date">{words}</p> }
    if results.shown is some(report) { <Results report={report}/> }
  </div>
}

// Results that are marked are inert, and the print styles leave them out.
view Results(report: Report) {
  <div class="results" inert={results.mark is not none}>
    <PrintedHeading tube={report.tube}/>
    <Summary report={report}/>
    <Section report={report}/>
    if selection.zone is some(zone) { <PeeledZone zone={zone} plies={report.plies}/> }
    <CuttingList report={report}/>
    <ZoneTable report={report}/>
  </div>
}

// A printout has no tabs and no editor, so this says which tube it's for.
view PrintedHeading(tube: Tube) {
  <div class="printed-heading">
    <h2>"{tube.title()}, {tube.length} mm"</h2>
    <pre>{tube.code}</pre>
  </div>
}
