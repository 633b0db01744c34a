// How an organizer ends a season that's running.
import calls
import locale
import router
import widgets/dialog
import ../../src/season_boards { Endings, SeasonTag }
import ../../src/seasons
import ../../src/standings { Standing }

pub view SeasonBar(season: SeasonTag, lines: List<Standing>, endings: Endings) {
  live decision = calls.deciding_on(lines)

  fn close() {
    verdict: Text = if endings.leaders.is_empty() {
      "No match counted, so there will be no champion."
    } else {
      "The title goes to {locale.list(endings.leaders.map(crew => crew.name))}."
    }

    detail = "{verdict} Nobody can reopen the season or any of its matches."
    if await dialog.confirm("Close {season.name}?", detail: detail, accept: "Yes, close it") {
      await Server.seasons.close(season.id, @decision.seen)
    }
  }

  fn cancel() {
    detail = "It leaves every list, and its matches are called off for good. This can't be undone."
    if await dialog.confirm(
      "Cancel {season.name}?",
      detail: detail,
      accept: "Yes, cancel it",
      is_destructive: true,
    ) {
      await Server.seasons.cancel(season.id)
      router.replace("/crews")
    }
  }

  <section id="endings">
    <h2>"For organizers"</h2>
    <Ending label="Close the season" refusal={endings.close_refusal} on.choose={await close()}/>
    <Ending label="Cancel the season" refusal={endings.cancel_refusal} on.choose={await cancel()}/>
  </section>
}

view Ending(label: Str, refusal: Text?, on.choose) {
  <div class="row">
    <button disabled={refusal is not none} on.click={await on.choose()}>{label}</button>
    if refusal is some(reason) { <span class="muted">{reason}</span> }
  </div>
}
