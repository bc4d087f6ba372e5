// The dialog that adds or edits one service.
import text_search
import widgets/combobox { MultiSelect, Option }
import widgets/dialog
import widgets/toasts
import ./entry { Problem, Rival, entry_for, is_still_listed }
import ./outage { copies_to_survive }
import ./plan
import ./workload { Copies, Minimum, Name, Need, Service, ServiceId }

type Editing = nothing | new | existing(Service)

var editing = Editing.nothing

pub live is_open = @editing is not :nothing

pub fn add_service() { @editing = :new }
pub fn edit_service(service: Service) { @editing = :existing(service) }
fn close() { @editing = :nothing }

pub view ServiceEditor() {
  match @editing {
    :nothing => {}
    :new => <Form key="new" original={none}/>
    :existing(service) => <Form key={service.id} original={service}/>
  }
}

data Figures { cpu: Need, memory: Need, copies: Copies, minimum: Minimum }

view Form(original: Service?) {
  var opened = entry_for(plan.workload, original)
  var entry = @opened
  var problem: Problem? = none

  live others = plan.workload.services.filter(other => other.id != original?.id)

  // Reading the figures from the form is what makes a refused field show its type's message.
  fn save(_checked: Figures) {
    service = @entry.to_service(plan.workload, original, @opened) catch e {
      @problem = e
      return
    }

    plan.change(it => it.save(service))
    close()
  }

  <dialog.AlertDialog class="editor" aria-labelledby="editor-title" on.close={close()}>
    <form autocomplete="off" on.submit={save(form)} on.input={@problem = none}>
      <h2 id="editor-title">
        if original is none { "Add a service" } else { "Edit the service" }
      </h2>
      <label>
        "Name" <input autofocus maxlength="30" autocomplete="off" value={edit @entry.name}/>
      </label>
      <div class="pair">
        <div>
          <label>
            "vCPUs for each copy"
            <input required inputmode="decimal" name="cpu" value={edit @entry.cpu}/>
          </label>
        </div>
        <div>
          <label>
            "GiB for each copy"
            <input required inputmode="decimal" name="memory" value={edit @entry.memory}/>
          </label>
        </div>
        <div>
          <label>
            "Copies" <input required inputmode="numeric" name="copies" value={edit @entry.copies}/>
          </label>
        </div>
        <div>
          <label>
            "Minimum after losing a zone"
            <input required inputmode="numeric" name="minimum" value={edit @entry.minimum}/>
          </label>
        </div>
      </div>
      if @entry.copies is some(copies) and @entry.minimum is some(minimum) {
        <Advice copies={copies} minimum={minimum}/>
      }
      <label>
        <input type="checkbox" checked={edit @entry.is_spread}/>
        "Its own copies never share a machine"
      </label>
      // The field stays while it has something in it, even if another tab empties the list.
      if not (@others.is_empty() and @entry.rivals.is_empty() and @entry.search.is_empty()) {
        <Rivals others={@others} rivals={edit @entry.rivals} search={edit @entry.search}/>
      }
      <label>
        "Pool"
        <select value={edit @entry.pool}>
          <option value="1">"Pool 1"</option>
          <option value="2">"Pool 2"</option>
        </select>
      </label>
      if @problem is some(problem) { <p class="alert danger" role="alert">{problem.text}</p> }
      <footer>
        if original is some(service) {
          <button type="button" class="ghost danger remove" on.click={remove(service)}>
            "Remove"
          </button>
        }
        <button type="button" on.click={close()}>"Cancel"</button>
        <button class="primary">"Save"</button>
      </footer>
    </form>
  </dialog.AlertDialog>
}

fn remove(service: Service) {
  if is_still_listed(plan.workload, service) {
    plan.change(it => it.remove(service.id))
    toasts.show("Removed {service.name}. Undo brings it back.")
  }

  close()
}

view Advice(copies: Copies, minimum: Minimum) {
  live zones = plan.workload.zones

  if copies_to_survive(minimum, @zones) is some(enough) and copies < enough {
    <p class="advice warning">
      "To keep {minimum} after losing one of {@zones} zones, it takes {enough} copies."
    </p>
  }
}

fn option_for(id: ServiceId, name: Name) -> Option { Option { value: "{id}", label: name } }

fn rival_in(option: Option) -> Rival? {
  Rival { id: try ServiceId.of(try option.value.to_int()), name: try Name.of(option.label) }
}

view Rivals(others: List<Service>, edit rivals: List<Rival>, edit search: Text) {
  <div class="rivals">
    <label for="rivals">"Never shares a machine with"</label>
    <MultiSelect
      id="rivals"
      placeholder="Choose services"
      chosen={@rivals.map(rival => option_for(rival.id, rival.name))}
      options={others
        .filter(other => text_search.contains(other.name, @search))
        .map(other => option_for(other.id, other.name))}
      on.search={@search = value}
      on.change={@rivals = value.filter_map(rival_in)}
    />
  </div>
}
