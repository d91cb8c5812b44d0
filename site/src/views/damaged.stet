// Says that saved records couldn't be read, and offers their text.
import icons { Icon }
import widgets/dialog
import ../saving/damage
import ./text_files

action discard(text: Text) {
  skip if running

  is_sure = await dialog.confirm(
    "Discard the damaged text?",
    detail: "It may be the only copy of those records. To keep it, download it first.",
    accept: "Discard",
    is_destructive: true,
  )
  if is_sure { damage.discard(text) }
}

pub view DamagedRecords() {
  for at, text in damage.texts key at {
    <aside class="alert danger damaged" role="alert">
      <span>
        <b>"The saved records couldn't be read."</b>
        " They aren't shown below, but their text of {text.char_count().with_noun("character", "characters")} is kept until you discard it."
      </span>
      <div class="row">
        <button class="small" on.click={text_files.download(text, "damaged-records.txt")}>
          <Icon name={icons.download}/>"Download the damaged text"
        </button>
        <button class="small" on.click={discard(text)}>"Discard the damaged text"</button>
      </div>
    </aside>
  }
}
