// The close-up, with its choice of lens, its legend, and the figures for one cell.
import widgets/tabs
import ../draw/lenses { Lens }
import ../rules/blow
import ../session
import ../words
import ./pictures { CloseUp }

table legend(lens: Lens) -> List<Text> {
  :surface => ["Straw, 205 °C", "Bronze, 245 °C", "Purple, 265 °C", "Blue, 290 °C", "Gray, 345 °C"]
  :heat    => ["Cold", "1,050 °C"]
  :carbon  => ["No carbon", "1.1%"]
  :cut     => ["Soft and tough", "Hard"]
}

pub view Inspector() {
  <aside class="inspector">
    <tabs.Tabs
      id="lens"
      aria-label="Look at"
      items={Lens.all}
      selected={session.lens}
      on.select={session.look_through(value)}
    >
      view label(lens) { {lens.label} }
    </tabs.Tabs>
    <tabs.Panel id="lens">
      <CloseUp/>
      <p class="legend legend-{session.lens.name}">
        for label in legend(session.lens) { <span>{label}</span> }
      </p>
    </tabs.Panel>
    <Readout/>
  </aside>
}

view Readout() {
  live carbon = session.shop.chisel.carbon.amounts[session.probe]

  <div class="readout">
    <small class="muted">"The ringed cell. Point, or press Shift + WASD."</small>
    <dl>
      <div><dt>"Heat"</dt><dd>"{session.shop.chisel.degrees(session.probe)} °C"</dd></div>
      <div><dt>"Carbon"</dt><dd>{words.percent(@carbon)}</dd></div>
      <div>
        <dt>"Hardness"</dt><dd>"{blow.hardness_at(session.shop.chisel, session.probe)} HV"</dd>
      </div>
    </dl>
    <p>{words.reason(session.shop.chisel, session.probe)}</p>
  </div>
}

pub view Verdict() {
  <div role="status">
    if session.shop.marks is some(marks) {
      banner = words.banner(marks, session.shop.chisel, session.shop.job)
      <p class="verdict" class.sound={banner.is_pass}>{banner.text}</p>
    }
  </div>
}
