// Which types are in the tray, and the button that puts one there.
import icons { Icon }
import storage
import widgets/toasts
import ./catalog { MachineType, machine_types }

const max_finalists = 4
const first_finalists: List<Text> = ["Pelican 8", "Tern 8"]

live saved = storage.slot("finalists", first_finalists)

// Saved names may have been edited by hand, so repeats and strangers are left out.
pub live types = machine_types.filter(it => @saved.value.has(it.name))

pub fn has(name: Str) -> Bool { @types.any(it => it.name == name) }

pub fn remove(name: Str) {
  @saved.set(@types.map(it => it.name).filter(other => other != name))
}

fn add(name: Str) {
  if @types.size >= max_finalists {
    toasts.show("The tray holds {max_finalists} finalists. Take one out first.", kind: :warning)
    return
  }

  var names = @types.map(it => it.name)
  names.push(name)
  @saved.set(names)
}

pub view Star(name: Str) {
  <button
    class="ghost icon small star"
    aria-label="{name} is a finalist"
    aria-pressed={has(name)}
    data-tip={if has(name) { "Take out of the tray" } else { "Add to the tray" }}
    on.click={if has(name) { remove(name) } else { add(name) }}
  >
    <Icon name={icons.star}/>
  </button>
}
