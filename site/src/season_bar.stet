// How an organizer ends a season that's running.
import calls
import router
import widgets/dialog
import ../../src/season_boards { Endings, SeasonTag }
import ../../src/seasons

pub view SeasonBar(season: SeasonTag, endings: Endings) {
  fn cancel() {
    detail = "It leaves every list, and its matches are called off for good. This can't be undone."
    if await dialog.confirm(
      "Cancel {season.name}?",
      detail: detail,
      accept: "Yes, cancel it",
      is_destructive: true,
    ) {
      await Server.seasons.cancel(season.id)
      router.replace("/crews")
    }
  }

  <section id="endings">
    <h2>"For organizers"</h2>
    <Ending label="Cancel the season" refusal={endings.cancel_refusal} on.choose={await cancel()}/>
  </section>
}

view Ending(label: Str, refusal: Text?, on.choose) {
  <div class="row">
    <button disabled={refusal is not none} on.click={await on.choose()}>{label}</button>
    if refusal is some(reason) { <span class="muted">{reason}</span> }
  </div>
}
