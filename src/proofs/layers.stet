// What holds of a sweep, for layers' claims.
part of layers

// The heap has each counted layer that's still on, and each letter has its last end among them.
spec fn Sweep.is_sound(self, layers: [Layer]) -> Bool {
  @started_count <= @by_start.size
    and (every at in @by_start { at < layers.size })
    and (every at in 0..layers.size { @by_start.has(at) })
    and (every j in 0..@by_start.size {
      every i in 0..j {
        layers[@by_start[i]].caption.span.start <= layers[@by_start[j]].caption.span.start
      }
    })
    and (every at in @started.items() {
      at < layers.size and layers[at].caption.span.start <= @now
    })
    and (every at in @by_start[..@started_count] {
      layers[at].caption.span.start <= @now
        and (layers[at].caption.span.end <= @now or @started.items().has(at))
    })
    and every letter in 0..@shown_until.size {
      (every at in @by_start[..@started_count] {
        layers[at].hidden.has(letter) or layers[at].caption.span.end <= @shown_until[letter]
      })
        and (@shown_until[letter] == 0 or any layer in layers {
          layer.caption.span.start <= @now
            and layer.caption.span.end == @shown_until[letter]
            and not layer.hidden.has(letter)
        })
    }
}

// Every layer that has started is counted.
spec fn Sweep.is_current(self, layers: [Layer]) -> Bool {
  @is_sound(layers) and every at in 0..layers.size {
    if layers[at].caption.span.start <= @now { @by_start[..@started_count].has(at) }
  }
}
