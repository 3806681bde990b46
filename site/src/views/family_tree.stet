// The family tree, which lies across both pages of the album.
import ../drawing/ties { Bond }
import ../reading
import ../rules/page { year_of }
import ../tracing
import ./tree_drawing { TreeDrawing }

pub view FamilyTree() {
  <section id="tree" aria-labelledby="tree-title" tabindex="-1" on.keydown.escape={tracing.close()}>
    <header>
      <h2 id="tree-title">"The family in {year_of(reading.number)}"</h2>
      <ul class="key" aria-label="Key">
        for bond in Bond.all {
          <li><span class="sample sample-{bond.name}"></span> {bond.label}</li>
        }
      </ul>
      <button class="small" on.click={tracing.close()}>"Close the tree"</button>
    </header>
    <TreeDrawing/>
  </section>
}
