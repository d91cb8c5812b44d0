import icons { Icon }
import ./views/records { RecordsStage }

view Page() {
  <div class="page">
    <header class="masthead">
      <Icon name={icons.sprout}/>
      <hgroup>
        <h1>"Harvest History on New Fields"</h1>
        <p>"Years of cane harvests, carried through every split, merger and renumbering."</p>
      </hgroup>
    </header>
    <main><RecordsStage/></main>
  </div>
}
