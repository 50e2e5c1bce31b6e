// The words that the die can spell, and a way to look up any other.
import ./rules/lexicon { built_in }
import ./rules/vocabulary { words_on, words_under_way }
import ./session

const most_matches = 120

live labels = session.game.labels
live spellable = words_on(built_in, @labels)

live under_way = if session.is_sketching or session.game.is_won() {
  List<Text>()
} else {
  words_under_way(session.game)
}

pub view WordList() {
  var typed = ""
  live query = @typed.trim().upper_ascii()

  <section class="panel word-list">
    <header>
      <h2>"Words"</h2>
      // The field keeps its keys to itself, so that its arrows don't roll the die.
      <input
        type="search"
        aria-label="Look up a word"
        placeholder="Look up a word"
        autocomplete="off"
        value={edit @typed}
        on.keydown={event.stop_propagation()}
      />
    </header>
    <div class="scroller" tabindex="0" role="group" aria-label="Words">
      if not @query.is_empty() {
        <Matches query={@query}/>
      } else if @spellable.is_empty() {
        <p class="muted">"The words that your die can spell will show here. It has none so far."</p>
      } else {
        if not @under_way.is_empty() {
          <p class="muted">"You could be spelling:"</p>
          <Words class="under-way" words={@under_way}/>
        }
        <p class="muted">
          "On an open floor, this die spells {@spellable.size.with_noun("word", "words")}."
        </p>
        <Words class="spellable" words={@spellable}/>
      }
    </div>
  </section>
}

view Matches(query: Str) {
  live matches = built_in.beginning_with(query).map(word => copy word)

  <p class="muted" role="status">
    if built_in.has(query) { "{query} is in the list." } else { "{query} isn’t in the list." }
    if @matches.size > most_matches {
      " These are the first {most_matches} words that begin that way."
    }
  </p>
  <Words class="matches" words={@matches[..min(@matches.size, most_matches)]}/>
}

view Words(words: [Text], ...ul) {
  <ul class="words" ...>
    for word in words { <li>{word}</li> }
  </ul>
}
