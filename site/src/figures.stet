// The figures and badges that several screens show.
import ../../share/stage { Stage }

pub view StageBadge(stage: Stage) { <span class="badge {stage.tone}">{stage.label}</span> }
