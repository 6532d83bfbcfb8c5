import ../entry { BusField }
import ../garage
import ./setting { Setting }

pub view BusForm() {
  live bus = garage.sheet.bus

  <section class="panel">
    <h2>"The bus"</h2>
    <div class="fields">
      <label class="whole">
        "Bus name"
        <input maxlength="60" value={@bus.name} on.change={garage.rename_bus(value)}/>
      </label>
      for field in BusField.all {
        <Setting
          label={field.label}
          unit={field.unit}
          current={field.text(@bus)}
          advice={field.advice}
          accepts={typed => field.entered(@bus, typed) is not none}
          on.enter={garage.enter(field, value)}
        />
      }
    </div>
    <p class="aside">
      "Enter a busy day's use. The off-road cost is the spare bus, the driver and the lost fares."
    </p>
  </section>
}
