// The dialog that adds or edits one service.
import text_search
import widgets/combobox { MultiSelect, Option }
import widgets/dialog
import widgets/toasts
import ./entry { Problem, entry_for, is_still_listed }
import ./outage { copies_to_survive }
import ./plan
import ./workload { Copies, Minimum, Service, ServiceId }

type Editing = nothing | new | existing(Service)

var editing = Editing.nothing

pub fn add_service() { @editing = :new }
pub fn edit_service(service: Service) { @editing = :existing(service) }
fn close() { @editing = :nothing }

pub view ServiceEditor() {
  match @editing {
    :nothing => {}
    :new => <Form key="new" original={none}/>
    :existing(service) => <Form key={service.id} original={service}/>
  }
}

view Form(original: Service?) {
  var entry = entry_for(plan.workload, original)
  var problem: Problem? = none

  live others = plan.workload.services.filter(other => other.id != original?.id)

  fn save() {
    service = @entry.to_service(plan.workload, original) catch e {
      @problem = e
      return
    }

    plan.change(it => it.save(service))
    close()
  }

  <dialog.AlertDialog class="editor" aria-labelledby="editor-title" on.close={close()}>
    <form on.submit={save()} on.input={@problem = none}>
      <h2 id="editor-title">
        if original is none { "Add a service" } else { "Edit the service" }
      </h2>
      <label>
        "Name" <input autofocus maxlength="30" autocomplete="off" value={edit @entry.name}/>
      </label>
      <div class="pair">
        <label>
          "vCPUs for each copy" <input required inputmode="decimal" value={edit @entry.cpu}/>
        </label>
        <label>
          "GiB for each copy" <input required inputmode="decimal" value={edit @entry.memory}/>
        </label>
        <label>"Copies" <input required inputmode="numeric" value={edit @entry.copies}/></label>
        <label>
          "Minimum after losing a zone"
          <input required inputmode="numeric" value={edit @entry.minimum}/>
        </label>
      </div>
      if @entry.copies is some(copies) and @entry.minimum is some(minimum) {
        <Advice copies={copies} minimum={minimum}/>
      }
      <label>
        <input type="checkbox" checked={edit @entry.is_spread}/>
        "Its own copies never share a machine"
      </label>
      if not @others.is_empty() { <Rivals others={@others} avoids={edit @entry.avoids}/> }
      if @problem is some(problem) { <p class="alert danger" role="alert">{problem.text}</p> }
      <footer>
        if original is some(service) {
          <button type="button" class="ghost danger remove" on.click={remove(service)}>
            "Remove"
          </button>
        }
        <button type="button" on.click={close()}>"Cancel"</button>
        <button class="primary">"Save"</button>
      </footer>
    </form>
  </dialog.AlertDialog>
}

fn remove(service: Service) {
  if is_still_listed(plan.workload, service) {
    plan.change(it => it.remove(service.id))
    toasts.show("Removed {service.name}. Undo brings it back.")
  }

  close()
}

view Advice(copies: Copies, minimum: Minimum) {
  live zones = plan.workload.zones

  if copies_to_survive(minimum, @zones) is some(enough) and copies < enough {
    <p class="advice warning">
      "To keep {minimum} after losing one of {@zones} zones, it takes {enough} copies."
    </p>
  }
}

view Rivals(others: List<Service>, edit avoids: List<ServiceId>) {
  var search = ""

  fn option_for(service: Service) -> Option {
    Option { value: "{service.id}", label: service.name }
  }

  <div class="rivals">
    <label for="rivals">"Never shares a machine with"</label>
    <MultiSelect
      id="rivals"
      placeholder="Choose services"
      chosen={others.filter(other => @avoids.has(other.id)).map(other => option_for(other))}
      options={others
        .filter(other => text_search.contains(other.name, @search))
        .map(other => option_for(other))}
      on.search={@search = value}
      on.change={@avoids = value.filter_map(option => ServiceId.of(try option.value.to_int()))}
    />
  </div>
}
