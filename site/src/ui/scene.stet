// The picture of the port. It only repeats what the panels say in words.
import ./backdrop { Backdrop }
import ./console
import ./harbor { Harbor }
import ./railway { Railway }
import ./yard { Yard }

pub view Scene() {
  <div class="scene" class.running={console.is_running} class.fast={console.speed == :fast}>
    <svg viewBox="0 0 1400 310" role="img" aria-label="The port, from the railway to the berths">
      <pattern
        id="hatch"
        width="9"
        height="9"
        patternUnits="userSpaceOnUse"
        patternTransform="rotate(90)"
      >
        <rect width="3" height="9" fill="#1a0f0b" opacity="0.45"/>
      </pattern>
      <Backdrop now={console.port.now}/>
      <Harbor port={console.port}/>
      <Yard port={console.port} jobs={console.jobs}/>
      <Railway port={console.port} jobs={console.jobs}/>
    </svg>
  </div>
}
