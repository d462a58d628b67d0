// The terms in which claims compare an app with what it was before an action.
part of app

pub spec fn App.has_same_story(self, other: App) -> Bool {
  identical(@timeline.story, other.timeline.story)
    and identical(@timeline.missing, other.timeline.missing)
}

pub spec fn App.has_same_choices(self, other: App) -> Bool {
  @timeline.choices.value == other.timeline.choices.value
    and @earlier_versions == other.earlier_versions
}

// Whether the versions to go back to are those of `earlier`, and then its own choices and position.
pub spec fn App.is_one_change_after(self, earlier: App) -> Bool {
  @earlier_versions.last() is some(version)
    and version.choices.value == earlier.timeline.choices.value
    and version.position == earlier.timeline.position()
    and @earlier_versions[..@earlier_versions.size - 1] == earlier.earlier_versions
}

// Whether it has the latest version that `later` could go back to, and is as near to that version's
// position as the story now allows.
pub spec fn App.is_undo_of(self, later: App) -> Bool {
  later.earlier_versions.last() is some(version)
    and @timeline.choices.value == version.choices.value
    and @timeline.position() == min(version.position, @timeline.playable)
    and @earlier_versions == later.earlier_versions[..later.earlier_versions.size - 1]
}

// Whether nothing differs but the open page, and the way that's selected there.
pub spec fn App.has_only_looked_since(self, earlier: App) -> Bool {
  identical(@timeline, earlier.timeline)
    and @earlier_versions == earlier.earlier_versions
    and identical(@selection, Selection {
      ..earlier.selection,
      page: @selection.page,
      way_row: @selection.way_row,
    })
}

pub spec fn App.differs_only_in_notice(self, other: App) -> Bool {
  identical(self, App { ..other, notice: @notice })
}

// Whether the choices, and each version to go back to, are those of `earlier` apart from their ids.
pub spec fn App.has_same_names(self, earlier: App) -> Bool {
  @timeline.names_alike(@timeline.choices.value, earlier.timeline, earlier.timeline.choices.value)
    and @earlier_versions.size == earlier.earlier_versions.size
    and every at, version in @earlier_versions {
      version.is_alike(@timeline, earlier.earlier_versions[at], earlier.timeline)
    }
}

spec fn Version.is_alike(self, timeline: Timeline, other: Version, earlier: Timeline) -> Bool {
  timeline.names_alike(@choices.value, earlier, other.choices.value)
    and @position == other.position
    and @opened.map(id => timeline.name_of(id)) == other.opened.map(id => earlier.name_of(id))
}
