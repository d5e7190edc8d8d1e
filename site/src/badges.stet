// Small views that several screens share.
import icons { Icon }
import ./rules/ship { Ship }

pub view Stars(count: Int) {
  <span class="stars" role="img" aria-label="{count} of 3 stars">
    for i in 0..3 {
      <span class.earned={i < count}><Icon name={icons.star}/></span>
    }
  </span>
}

pub view Silhouette(kind: Ship) {
  <svg viewBox="0 0 {kind.width} {kind.height}" width={kind.width * 6} aria-hidden="true">
    for i, square in kind.rope() key i {
      <rect x={square.x} y={square.y} width="1" height="1" rx="0.25"/>
    }
  </svg>
}
