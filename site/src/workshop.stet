// The screen on which a lot is built.
import icons { Icon }
import ./badges { Silhouette }
import ./board { Board }
import ./building/homemade
import ./building/layout { max_height, max_width, min_height, min_width }
import ./drafting { Tool }
import ./open_lot
import ./rules/ship { Ship }
import ./session

pub view Workshop() {
  <section class="settings">
    <h2>"Build a lot"</h2>
    <Settings/>
    <div class="palette" role="group" aria-label="Tool">
      for choice in Tool.all { <ToolButton tool={choice}/> }
    </div>
    <p class="primer">
      <strong>"1 to 8"</strong>" choose a tool, the "<strong>"arrow keys"</strong>" a square, and "
      <strong>"Enter"</strong>" uses the tool there."
    </p>
  </section>
  <Board/>
  <section class="helm bench">
    <p role="status" class.trapped={drafting.refusal is not none}>
      {drafting.refusal else advice(drafting.tool, drafting.held is not none)}
    </p>
    <div class="tools">
      <button class="land" on.click={session.begin_test_flight()}>"Test flight"</button>
      <button
        class="land"
        class.ready={drafting.current.landing is not none}
        on.click={session.save_draft()}
      >
        "Save"
      </button>
    </div>
    <div class="tools">
      <button disabled={not drafting.can_undo} on.click={drafting.undo()}>"Undo"</button>
      <button on.click={drafting.reset()}>"Reset"</button>
      <button on.click={drafting.copy_from(open_lot.level)}>"Copy open lot"</button>
      <button on.click={session.leave_workshop()}>"Leave"</button>
    </div>
  </section>
}

table advice(tool: Tool, is_holding: Bool) -> Str {
  _         | true => "Choose the square to move it to."
  :lamppost | _    => "Choose a square for the lamppost."
  :move     | _    => "Choose a car or a lamppost to move."
  :remove   | _    => "Choose a car or a lamppost to remove."
  _         | _    => "Choose the square where the car starts."
}

view Settings() {
  live ship = drafting.current.layout.ship
  live ground = drafting.current.layout.lot.ground

  <label class="half">
    "Name"
    <input
      dir="auto"
      autocomplete="off"
      aria-invalid={not homemade.is_name(drafting.current.name)}
      value={drafting.current.name}
      on.input={drafting.rename(value)}
    />
  </label>
  <label class="half">
    <span>"Ship"<Silhouette kind={@ship}/></span>
    <select value={@ship} on.change={drafting.apply(:ship(value))}>
      for kind in Ship.all { <option value={kind.name}>{kind.title}</option> }
    </select>
  </label>
  <Number
    label="Width"
    least={min_width}
    most={max_width}
    chosen={@ground.width}
    on.choose={drafting.apply(:width(value))}
  />
  <Number
    label="Height"
    least={min_height}
    most={max_height}
    chosen={@ground.height}
    on.choose={drafting.apply(:height(value))}
  />
  <Number
    label="Gate column"
    least={1}
    most={@ground.width}
    chosen={@ground.exit.x + 1}
    on.choose={drafting.apply(:gate(value - 1))}
  />
}

view Number(label: Str, least: Int, most: Int, chosen: Int, on.choose: Int) {
  <label>
    {label}
    <select value={chosen} on.change={on.choose(value)}>
      for number in least..=most { <option value="{number}">{number}</option> }
    </select>
  </label>
}

view ToolButton(tool: Tool) {
  <button
    aria-label={tool.label}
    aria-pressed={drafting.tool == tool}
    on.click={drafting.choose(tool)}
  >
    match tool {
      :lamppost => <Icon name={icons.lamp_floor}/>
      :move => <Icon name={icons.move}/>
      :remove => <Icon name={icons.eraser}/>
      :small_car => <Icon name={icons.car_front}/>
      :two_across | :two_down => <span class.turned={tool.is_vertical}>
        <Icon name={icons.car}/>
      </span>
      :three_across | :three_down => <span class.turned={tool.is_vertical}>
        <Icon name={icons.bus}/>
      </span>
    }
    {tool.caption}
  </button>
}
