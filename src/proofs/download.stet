// A fact that the proof of `Download.answer` needs.
part of download

proof fn replies_are_for_current_job(download: Download, reply: Reply) {
  // No two jobs share a block, so the one whose page is being read is the current job.
  claim if download.shows_failed_erase(reply) is not none {
    download.current is some(position)
      and download.command() is some(:read(_, page))
      and reply is :data(bytes)
      and download.jobs[position.piece][position.at].is_failed_erase(page, bytes)
  }

  // Whether it's written or skipped, the page that's read back is the first that isn't verified.
  claim if download.phase is :filling and download.current is some(position) {
    current = download.jobs[position.piece][position.at]
    if current.stage is :verifying {
      download.command() is some(:read(block, page) | :write(block, page, _))
        and block == current.block
        and page == current.verified
    }
  }
}
