import ../../share/keys { Combination }

// Draws a sequence as key caps. `marked` combinations stand out as those in dispute, starting at
// the step `marked_from`.
pub view KeyCaps(steps: [Combination], marked: Int = 0, marked_from: Int = 0) {
  <kbd class="keys">
    for i, step in steps key i {
      if i > 0 { <span class="then">" then "</span> }
      <span class="combination" class.marked={marked_from <= i < marked_from + marked}>
        for j, name in step.names() key j {
          if j > 0 { <span class="plus">"+"</span> }
          <kbd>{name}</kbd>
        }
      </span>
    }
  </kbd>
}
