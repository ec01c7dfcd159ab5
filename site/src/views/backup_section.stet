// Moves the diary in and out of this browser.
import browser
import icons { Icon }
import uploads { FileButton }
import widgets/toasts
import ../diary
import ../rules/backup

action restore(file: File) {
  queue if running

  text = await Files.read_text(file) else ""
  backed_up = backup.read(text) else {
    toasts.show(
      "That isn't a backup from this page, or it's damaged. Nothing was changed.",
      kind: :error,
    )
    return
  }

  added = diary.restore(backed_up) else {
    toasts.show(
      "A backup has to wait until your diary can be read. Nothing was changed.",
      kind: :error,
    )
    return
  }

  (rounds, plans) = (added.golf_rounds.size, added.practice_plans.size)
  toasts.show(match (rounds, plans) {
    (0, 0) if backed_up.practice_plans.is_empty() => "That backup has no rounds that you don't."
    (0, 0) => "That backup has no rounds or plans that you don't."
    (_, 0) => "Added {rounds.with_noun("round", "rounds")}."
    (0, _) => "Added {plans.with_noun("plan", "plans")}."
    else => "Added {rounds.with_noun("round", "rounds")} and {plans.with_noun("plan", "plans")}."
  })
}

pub fn download() {
  Files.download(File([backup.write(diary.own_rounds, diary.own_plans)], "golf-diary.json"))
}

pub view BackupSection() {
  <section>
    <hgroup>
      <h2>"Your diary lives in this browser"</h2>
      <p>
        "Keep a backup, or use one to move to another device. Restoring adds the rounds and plans that are missing, and changes no others."
      </p>
    </hgroup>
    <div class="row">
      <button disabled={not diary.has_own_data} on.click={download()}>
        <Icon name={icons.download}/>"Download a backup"
      </button>
      <FileButton
        accept=".json,application/json"
        multiple={false}
        on.files={for file in value { restore(file) }}
      >
        <Icon name={icons.upload}/>"Restore a backup"
      </FileButton>
      if not diary.is_sample {
        <a class="end" href="?screen=practice" on.click={diary.show_sample(true)}>
          "Look at the sample season"
        </a>
      }
    </div>
  </section>
}
