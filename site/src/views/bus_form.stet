import ../garage
import ../pointer
import ../typed_numbers { BusField }
import ./setting { Setting }

pub view BusForm() {
  var waiting_name: Text? = none

  live bus = garage.sheet.bus

  // Any change withdraws an offer of Undo, which moves the other notices.
  action rename(name: Text) {
    queue if running

    @waiting_name = name
    await pointer.wait_for_release()
    @waiting_name = none
    garage.rename_bus(name)
  }

  <section class="panel">
    <h2>"The bus"</h2>
    <div class="fields">
      <label class="whole">
        "Bus name"
        <input maxlength="60" value={@waiting_name else @bus.name} on.change={rename(value)}/>
      </label>
      for field in BusField.all {
        <Setting
          label={field.label}
          unit={field.unit}
          current={field.text(@bus)}
          advice={field.advice}
          accepts={typed => field.entered(@bus, typed) is not none}
          on.enter={garage.enter(field, value)}
        />
      }
    </div>
    <p class="aside">
      "Enter a busy day's use. The off-road cost is the spare bus, the driver and the lost fares."
    </p>
  </section>
}
