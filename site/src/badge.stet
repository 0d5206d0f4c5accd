// The picture of a mark. Each has a shape and a sign of its own, as well as a color.
import ./checking { Mark }

pub view Badge(mark: Mark) {
  <svg class="badge-{mark.name}" viewBox="-10 -10 20 20" aria-hidden="true">
    match mark {
      :dead_end => {
        <rect class="shape" x="-8.5" y="-8.5" width="17" height="17" rx="3"/>
        <path class="sign" d="M-3.6-3.6 L3.6 3.6 M3.6-3.6 L-3.6 3.6"/>
      }
      :on_course => {
        <circle class="shape" r="9.2"/>
        <path class="sign" d="M-4.4 0.4 L-1.3 3.6 L4.4-3.2"/>
      }
      :clash => {
        <path class="shape" d="M0-9.2 L9.3 8.4 H-9.3 Z"/>
        <path class="sign" d="M0-2.6 V1.4 M0 5.2 h0"/>
      }
    }
  </svg>
}
