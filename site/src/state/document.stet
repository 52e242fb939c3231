// The sketch that's being worked on, which is saved in the browser at every change.
import storage
import ../example

live slot = storage.slot("sketch", example.shop())

pub live current = @slot.value
