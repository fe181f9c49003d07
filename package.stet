stet 55 sha384:26ddffcae810c9e652173bd82c143449b901fbec22662ef3d37be99e9c436ea6b13803723d2f2c6d0cbd96cded67af8a

// All that this program may access. If its code needs more, stet check says what to add.
limits src/main.stet
  may listen on ($HOST or 127.0.0.1):($PORT or 8080)
  may read $BACKUP_SENT
  // `including` lets an operator link a subfolder to another disk, which they name in MORE_DATA.
  may edit ($DATA or data) including $MORE_DATA
  // These are the only ways that a genome is made or comes to light.
  only src/moths may use src/state.State.add_wild_genome
  only src/clutches may use src/state.State.add_egg
  only src/moths, src/hatching, src/lending may use src/state.State.add_moth
  only src/hatching may use saved_state.Tx.act_for
  nobody may use saved_state.Tx.skip_proof
  // An account is only made by /join, which asks for an invitation, or for a keeper at the start.
  only src/accounts may use members.sign_up_by_name, members.sign_up_and_log_in
  nobody may use members.sign_up, members.add_account
