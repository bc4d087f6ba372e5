// Which types are in the tray, and the button that puts one there.
import icons { Icon }
import json { Json }
import storage
import widgets/toasts
import ./catalog { machine_types }

const max_finalists = 4

data Picks { names: List<Text> }
Picks is Json

live saved = storage.slot("finalists", Picks { names: ["Pelican 8", "Tern 8"] })

// Saved names may have been edited by hand, so repeats and strangers are left out.
pub live types = machine_types.filter(it => @saved.value.names.has(it.name))
live names = @types.map(it => it.name)

fn has(name: Str) -> Bool { @names.has(name) }

pub fn remove(name: Str) {
  @saved.set(Picks { names: @names.filter(other => other != name) })
}

fn add(name: Text) {
  if @names.size < max_finalists {
    @saved.set(Picks { names: @names + [name] })
  } else {
    toasts.show("The tray holds {max_finalists} finalists. Take one out first.", kind: :warning)
  }
}

pub view Star(name: Str) {
  <button
    class="ghost icon small star"
    aria-label="{name} is a finalist"
    aria-pressed={has(name)}
    data-tip={if has(name) { "Take out of the tray" } else { "Add to the tray" }}
    on.click={if has(name) { remove(name) } else { add(name) }}
  >
    <Icon name={icons.star}/>
  </button>
}
