// The map of swaps, with a tab for each kind of part.
import messages { translate }
import widgets/tabs
import ../../src/book
import ./layout { Shell }
import ./swap_map { SwapMap }

view MapScreen(edit kind: Text = "") at "/map" in Shell {
  live known = await Server.book.whole()
  live at = @known.chapters.find_where(it => it.kind.id == @kind) else 0

  <title>{translate("Map of swaps")}</title>
  <main class="flow">
    <header>
      <hgroup>
        <h1>{translate("Map of swaps")}</h1>
        <p>{translate("What bolts straight on, and what's worth a try.")}</p>
      </hgroup>
      <ul class="legend">
        <li><span class="sample tone-bolted_on"></span>{translate("Proven swap")}</li>
        <li><span class="sample tone-lead"></span>{translate("Worth trying")}</li>
      </ul>
    </header>
    if @known.chapters.get(@at) is some(chapter) {
      <tabs.Tabs
        id="kinds"
        aria-label={translate("Kinds")}
        items={@known.chapters.map(it => it.kind)}
        selected={chapter.kind}
        on.select={@kind = value.id}
      >
        view label(choice) { {choice.name} }
      </tabs.Tabs>
      <tabs.Panel id="kinds">
        <SwapMap key={chapter.kind.id} chapter={chapter} all_cars={@known.cars}/>
      </tabs.Panel>
    } else {
      <p class="empty">{translate("There's nothing to draw until parts are listed and tried.")}</p>
    }
  </main>
}
