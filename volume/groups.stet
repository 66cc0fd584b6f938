// Drafts a group's steps, or a single replace, so that they land whole or not at all.

part of sortedruns

fn Volume.check_and_land(edit self, steps: [Step]) {
  // All else that it does is to read, so the claims of `Tree.land` hold for the whole group.
  claim never uses Device.write except [Tree.land]
  claim before Tree.land(self: tree) { tree.has_same_entries(old @tree) and Tree.land never called }
  claim if Tree.land never called { @tree.has_same_entries(old @tree) }

  // An empty or refused group leaves nothing to write, now or later, and forgets no waste.
  claim if steps.is_empty() { succeeds }
  claim if steps.is_empty() or fails GroupRefusal { .. } {
    Tree.land never called and Tree.forget_waste never called
  }

  // It stops at the first step that's refused, and only then judges the room.
  claim before Volume.draft_step(step: next) {
    Volume.draft_step never failed and steps.get(Volume.draft_step.calls.size) == next
  }

  claim if fails GroupRefusal { position: some(at), refusal } {
    Volume.draft_step.calls.size == at + 1
      and Volume.draft_step failed Refusal(refusal)
      and refusal != :full
  }

  claim before Tree.land(self: tree, draft: landing, step_count: count) {
    count == steps.size
      and Volume.draft_step.calls.size == count
      and Volume.draft_step never failed
      and last Volume.draft_step(draft: whole) returned _
      and identical(landing, whole)
      and tree.live_weight() + landing.growth <= tree.capacity()
  }

  claim if fails GroupRefusal { position: none, refusal } {
    refusal == :full
      and Volume.draft_step.calls.size == steps.size
      and Volume.draft_step never failed
      and last Volume.draft_step(draft: whole) returned _
      and @tree.live_weight() + whole.growth > @tree.capacity()
  }

  claim succeeds == (steps.is_empty() or Tree.land returned _)

  if steps.is_empty() { return }
  var draft = Draft.new(@tree.last_folder())
  for position, step in steps {
    @draft_step(edit draft, step) catch Refusal(refusal) { fail GroupRefusal { position, refusal } }
  }

  @check_room(draft.growth) catch refusal { fail GroupRefusal { position: none, refusal } }
  @tree.land(draft, steps.size)
}

// Gives a step its single call's check, and adds it to the draft. The comment on `Volume.insert`
// says why the two don't also share the lines after that check.
fn Volume.draft_step(edit self, edit draft: Draft, step: Step) {
  from step

  // As in `remove_folder`, only a folder that has just been found empty goes.
  claim before Draft.note_removed(folder: gone) { last Tree.has_live(folder: gone) returned false }

  claim (fails Refusal.not_empty) == Tree.has_live returned true
  claim if step is :remove_folder(_) and succeeds { Draft.note_removed called }
  claim never fails Refusal.full

  match step {
    :create_file(path, record) => {
      key = @check_create(path, record, draft)
      draft.insert(key, file_tag, record)
    }
    :update_file(path, record) => {
      (key, size) = @check_update_file(path, record, draft)
      draft.rewrite(key, size, key, file_tag, record)
    }
    :remove_file(path) => {
      (key, size) = @check_remove_file(path, draft)
      draft.delete(key, size)
    }
    :create_folder(path) => {
      key = @check_create(path, draft: draft)
      id = draft.new_folder_id()
      draft.insert(key, folder_tag, values.folder_payload(id))
    }
    :remove_folder(path) => {
      (key, folder) = @check_remove_folder(path, draft)
      draft.note_removed(folder)
      draft.delete(key, values.folder_value_size)
      @known_folders.forget(paths.plain_spelling(path))
    }
    :rename(from, to) => {
      (key, value, new_key) = @check_rename(from, to, draft)
      draft.rewrite(key, value.size, new_key, value[0], value[1..])
    }
    :replace(from, to) => @draft_replace(edit draft, from, to)
  }
}

fn Volume.draft_replace(edit self, edit draft: Draft, from: Str, to: Str) {
  from from, to

  // What's moved is at its new key just as it was found, and no other entry changes.
  claim if succeeds {
    last Volume.key_of(path: to) returned new_key
      and any Volume.key_of(path: path) returned key {
        path == from
          and if key == new_key {
            identical(draft, old draft)
          } else {
            any Volume.value_of(key: asked) returned value {
              asked == key and draft.is_after_move(old draft, key, new_key, value)
            }
          }
      }
  }

  // It's no way round the check that a folder is empty, and a file never takes a folder's place.
  claim before Draft.insert(key: new, tag: kind) {
    if kind == file_tag {
      Volume.file_value_size(key: new) returned _
        or Volume.file_value_size(key: new) failed Refusal.not_found
    } else {
      Volume.value_of(key: new) failed Refusal.not_found
        or (last Volume.value_of(key: new) returned replaced
          and last Tree.has_live(folder: checked) returned false
          and folder_in(replaced) returns some(id)
          and id == checked)
    }
  }

  claim before Draft.note_removed(folder: gone) { last Tree.has_live(folder: gone) returned false }

  claim (fails Refusal.not_empty) == Tree.has_live returned true
  claim never fails Refusal.full

  // Taking another entry's place frees room.
  claim if succeeds and (Volume.file_value_size returned _ or Tree.has_live returned false) {
    draft.growth < (old draft).growth
  }

  key = @key_of(from, draft)
  value = @value_of(key, draft)
  new_key = @key_of(to, draft)
  if new_key == key { return }

  // Whatever is in the way has to pass the removal for the kind of entry that's moved.
  {
    if folder_in(value) is none {
      size = @file_value_size(new_key, draft)
      draft.delete(new_key, size)
    } else {
      @prepare_folder_move(from, to)
      folder = @empty_folder_id(new_key, draft)
      draft.note_removed(folder)
      draft.delete(new_key, values.folder_value_size)
    }
  } catch Refusal.not_found {}

  draft.rewrite(key, value.size, new_key, value[0], value[1..])

  // Without this step, the first claim takes a long search.
  prove draft.is_after_move(old draft, key, new_key, value)
}
