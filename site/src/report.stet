// The table of stretches under the plate, and the rules that they're built by.
import extra/data_table
import widgets/shortcuts
import ./keys
import ./preview
import ./rules/arch { widest_arch }
import ./rules/figures
import ./rules/grid { meter }
import ./rules/site { highest_embankment }

pub view Report() {
  live columns = [
    data_table.column("kind", "Stretch"),
    data_table.column("line", "Line", numeric: true),
    data_table.column("start", "From (m)", numeric: true),
    data_table.column("length", "Length (m)", numeric: true),
    data_table.column("notes", "Notes", sortable: false),
  ]
  live entries = figures.entries(preview.plan)
  live table = data_table.table(@entries, entry => "{entry.line}-{entry.start}", @columns)

  <section class="company-rules">
    <h2>"Company rules"</h2>
    <p>
      "Buried track is tunneled. Track within {highest_embankment / meter} m of clear, dry ground is embanked. The rest is spanned."
    </p>
    <p>"No pier stands in water or in a tram's way."</p>
    <p>"Stone crosses {widest_arch} m at most, and iron does the rest."</p>
    <p>"Every arch has an odd number of stones, so that one is the key."</p>
  </section>
  <section class="report">
    <h2>"The engineer's report"</h2>
    <data_table.Table
      table={@table}
      label="Stretches of track"
      empty="Nothing is built yet. Draw a track across the plate."
    />
    if @table.page_count > 1 { <data_table.Footer table={@table}/> }
    <details>
      <summary>"Drawing with the keyboard"</summary>
      <p>
        "Tab to the plate. The arrow keys move the brush, finely with Shift, and Space lowers or lifts it."
      </p>
      <shortcuts.Sheet commands={keys.commands}/>
    </details>
  </section>
}
