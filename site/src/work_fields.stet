// The fields that describe a job, for logging one and for correcting one.
import editing { Draft }
import ../../share/welds { Metal, Process, Work }
import ./layout { Field }

pub view WorkFields(edit work: Draft<Work>) {
  <Field
    label="What you welded"
    value={edit @work.description}
    placeholder="Pipe spool 14, work order 2291"
    required
  />
  <Field label="Done on" type="date" value={edit @work.done_on} required/>
  <div class="pair">
    <ProcessField process={edit @work.process}/>
    <MetalField metal={edit @work.metal}/>
  </div>
  <div class="pair">
    <Field label="Thickness (mm)" inputmode="decimal" value={edit @work.thickness} required/>
    <Field label="Up to (mm), if it varied" inputmode="decimal" value={edit @work.other_thickness}/>
  </div>
}

pub view ProcessField(edit process: Draft<Process>) {
  <div>
    <label>
      "Process"
      <select value={edit @process} required>
        <option value="">"Choose…"</option>
        for choice in Process.all { <option value={choice.name}>{choice.label}</option> }
      </select>
    </label>
  </div>
}

pub view MetalField(edit metal: Draft<Metal>) {
  <div>
    <label>
      "Metal"
      <select value={edit @metal} required>
        <option value="">"Choose…"</option>
        for choice in Metal.all { <option value={choice.name}>{choice.label}</option> }
      </select>
    </label>
  </div>
}
