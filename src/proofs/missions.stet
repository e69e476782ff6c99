// The lemma about the missions that a launch relies on.
part of missions

pub proof fn no_missions_message_is_empty() {
  claim every mission in missions { mission.message.size > 0 }
}
