import icons { Icon }
import widgets/dialog
import widgets/tabs
import widgets/toasts
import ./saving/damage
import ./views/areas { AreasStage }
import ./views/carrying { CarryingStage }
import ./views/damaged { DamagedRecords }
import ./views/history { HistoryStage }
import ./views/records { RecordsStage }
import ./views/stages { StageTabs }
import ./views/start_over { StartOver }
import ./views/succession { SuccessionStage }

// Damaged records are only discarded after a yes.
claim before damage.discard(_) { dialog.confirm returned true }

view Page() {
  <div class="page">
    <header class="masthead">
      <Icon name={icons.sprout}/>
      <hgroup>
        <h1>"Harvest History on New Fields"</h1>
        <p>"Years of cane harvests, carried through every split, merger and renumbering."</p>
      </hgroup>
      <StartOver/>
    </header>
    <main>
      <DamagedRecords/>
      <StageTabs/>
      <tabs.Panel id="stages">
        match stages.current {
          :records => <RecordsStage/>
          :succession => <SuccessionStage/>
          :areas => <AreasStage/>
          :carrying => <CarryingStage/>
          :history => <HistoryStage/>
        }
      </tabs.Panel>
    </main>
    <dialog.ConfirmDialog/>
    <toasts.ToastList/>
  </div>
}
