// The jobs that are waiting for an inspector.
import avatar { Avatar }
import time { Date }
import ../../src/review { Waiting }
import ./confirm_all { ConfirmAll }
import ./decision { Decision }
import ./impacts { Impacts }
import ./job_parts { JobFacts, JobRemarks }
import ./layout { Shell }
import ./reading { reading }

view ReviewScreen() at "/review" in Shell {
  live queue = await Server.review.queue()
  live offered = @queue.jobs.filter(waiting => waiting.may_decide)
  live screen = reading(
    @offered.map(waiting => copy waiting.job),
    has_more: @queue.more > 0,
    revivals: @queue.revivals,
  )

  <title>"Review"</title>
  <header>
    <hgroup>
      <h1>"Review"</h1>
      <p>
        "The jobs that can still put off the earliest lapses come first. Each counts from the day it was done."
      </p>
    </hgroup>
    <ConfirmAll offered={@offered} revivals={@queue.revivals} screen={@screen}/>
  </header>
  if @queue.jobs.is_empty() { <p class="empty">"No jobs are waiting."</p> }
  <div class="stack">
    for waiting in @queue.jobs key waiting.job.id {
      <WaitingCard waiting={waiting} today={@queue.today} screen={@screen}/>
    }
  </div>
  if @queue.more > 0 {
    <p class="empty">"{@queue.more.with_commas()} more will follow as you decide on these."</p>
  }
}

view WaitingCard(waiting: Waiting, today: Date, screen: reading) {
  <article class="card stack waiting">
    <header class="card-head">
      <Avatar name={waiting.welder}/>
      <hgroup>
        <h2><a href="/jobs/{waiting.job.id}">{waiting.job.work.description}</a></h2>
        <p><a href="/welders/{waiting.welder_id}">{waiting.welder}</a></p>
      </hgroup>
      if waiting.may_decide {
        <Decision job={waiting.job} welder={waiting.welder} screen={screen}/>
      } else {
        <p class="muted">"This is your own work, so it needs another inspector."</p>
      }
    </header>
    <JobFacts job={waiting.job}/>
    <JobRemarks job={waiting.job}/>
    <Impacts impacts={waiting.impacts} today={today}/>
  </article>
}
