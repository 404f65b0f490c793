// The wool tassels that a bridge has earned, out of three.
pub view Tassels(count: Int) {
  <svg class="tassels" viewBox="0 0 42 16" role="img" aria-label="{count} of 3 tassels">
    for place in 0..3 {
      <path
        class.earned={place < count}
        transform="translate({place * 14 + 7} 0)"
        d="M-.5 0h1v3a2.4 2.4 0 0 1 1 4.4L5 15l-2.6-1L0 16l-2.4-2L-5 15l3.5-7.6a2.4 2.4 0 0 1 1-4.4z"
      />
    }
  </svg>
}
