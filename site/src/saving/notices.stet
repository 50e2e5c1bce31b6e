// What the page says of damaged and unsaved work. A toast that stayed would cover the hints, so
// these are alerts.
import icons { Icon }
import ./progress { Damage }

table explanation(damage: Damage) -> Str {
  :some_is_lost => "Some saved work couldn’t be read. The rest is still here."
  :all_is_lost  => "Your saved work couldn’t be read, so you’re starting afresh."
}

pub view DamageNotice() {
  if progress.damage is some(damage) {
    <div class="alert warning damage" role="alert">
      <p>{explanation(damage)}</p>
      <button class="small icon" aria-label="Dismiss" on.click={progress.dismiss_damage()}>
        <Icon name={icons.x}/>
      </button>
    </div>
  }
}

pub view UnsavedNotice() {
  if progress.has_unsaved {
    <p class="alert warning unsaved" role="alert">
      "Some work isn’t saved. A reload would lose it."
    </p>
  }
}
