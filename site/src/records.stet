// What the browser remembers from one night to the next.
import storage

live best_slot = storage.slot("best", 0)

pub live best = @best_slot.value

// Another tab may have done better in the meantime, so this never lowers what's saved.
pub fn note_score(score: Int) { @best_slot.change(it => it = max(it, score)) }
