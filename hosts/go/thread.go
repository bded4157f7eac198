package tracer

import "runtime"

// thread runs jobs on one OS thread. glibc keeps a pool of freed memory for each thread, so calls
// from whichever thread a goroutine happened to be on took over three times MaxBytes.
type thread struct {
	jobs chan func()
	done chan struct{}
}

func startThread() *thread {
	t := &thread{jobs: make(chan func()), done: make(chan struct{})}
	go func() {
		runtime.LockOSThread()
		defer runtime.UnlockOSThread()

		for job := range t.jobs {
			job()
			t.done <- struct{}{}
		}
	}()
	return t
}

// run returns when the job is done. Only one goroutine may call it at a time.
func (t *thread) run(job func()) {
	t.jobs <- job
	<-t.done
}

func (t *thread) stop() { close(t.jobs) }
