// The small pictures of an album, which several screens draw.
import ../../share/stickers { Progress }

// Each title gets a color of its own, so that albums are easy to tell apart.
pub view Cover(title: Str, size: Int) {
  live hue = title.bytes.sum(byte => Int(byte) * 47) % 360

  <div class="cover" style.background-color="oklch(0.52 0.17 {@hue})" aria-hidden="true">
    <span>"{size}"</span>
  </div>
}

pub view ProgressBar(progress: Progress) {
  <progress
    aria-label="Stickers collected"
    value={progress.got}
    max={progress.got + progress.needed}
  ></progress>
}
