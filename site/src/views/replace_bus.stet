// The question that New bus and Open ask, since the browser may have the only copy of a bus.
import widgets/dialog
import ../garage
import ../sheet { Sheet }

pub type Answer = save_first | replace | cancel

var is_asking = false
var answer = Answer.cancel

pub fn ask() -> Answer {
  @is_asking = true
  await until not @is_asking
  @answer
}

fn reply(chosen: Answer) { (@answer, @is_asking) = (chosen, false) }

// A file that's slow to read waits its turn, so that an answer is only for what it was asked about.
pub action switch_to(next: Sheet, news: Text) {
  queue if running

  if garage.would_lose_work(next) {
    match await ask() {
      :save_first => garage.save_file()
      :replace => {}
      :cancel => return
    }
  }

  garage.replace_sheet(next, news)
}

pub view ReplaceQuestion() {
  live name = garage.sheet.bus.name
  live title = if @name.is_blank() { "Replace this bus?" } else { "Replace {@name}?" }

  if @is_asking {
    <dialog.AlertDialog aria-label={@title} on.close={reply(:cancel)}>
      <h2>{@title}</h2>
      <p>
        "Unless you've saved it to a file, this is the only copy. Undo can't bring it back once "
        "the page is reloaded."
      </p>
      <footer>
        <button autofocus on.click={reply(:cancel)}>"Cancel"</button>
        <button class="danger" on.click={reply(:replace)}>"Replace it"</button>
        <button class="primary" on.click={reply(:save_first)}>"Save it first"</button>
      </footer>
    </dialog.AlertDialog>
  }
}
