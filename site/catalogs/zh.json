{
  "deps/extra/data_table/data_table.Say.table_search: Search": "搜索",
  "deps/extra/data_table/data_table.Say.table_filter: Filter by {column}": "按{column}筛选",
  "deps/extra/data_table/data_table.Say.table_filter_in_use: Filter by {column} ({count, number})": "按{column}筛选（{count, number}）",
  "deps/extra/data_table/data_table.Say.table_yes: Yes": "是",
  "deps/extra/data_table/data_table.Say.table_no: No": "否",
  "deps/extra/data_table/data_table.Say.table_number: {n, number}": "{n, number}",
  "deps/extra/data_table/data_table.Say.table_reset: Reset": "重置",
  "deps/extra/data_table/data_table.Say.table_columns: Columns": "显示列",
  "deps/extra/data_table/data_table.Say.table_resize: Resize {column}": "调整{column}的宽度",
  "deps/extra/data_table/data_table.Say.table_sort: Sort by": "排序方式",
  "deps/extra/data_table/data_table.Say.table_unsorted: Default order": "默认顺序",
  "deps/extra/data_table/data_table.Say.table_ascending: {column}, ascending": "{column}，升序",
  "deps/extra/data_table/data_table.Say.table_descending: {column}, descending": "{column}，降序",
  "deps/extra/data_table/data_table.Say.table_sort_rank: {column}, sort {rank, number}": "{column}，第 {rank, number} 排序项",
  "deps/extra/data_table/data_table.Say.table_blank: (blank)": "（空）",
  "deps/extra/data_table/data_table.Say.table_loading: Loading…": "加载中…",
  "deps/extra/data_table/data_table.Say.table_no_rows: Nothing here yet": "暂无内容",
  "deps/extra/data_table/data_table.Say.table_no_matches: No results": "没有结果",
  "deps/extra/data_table/data_table.Say.table_no_matches_hint: Try other words, or fewer filters.": "请换个关键词，或减少筛选条件。",
  "deps/extra/data_table/data_table.Say.table_clear_filters: Clear filters": "清除筛选",
  "deps/extra/data_table/data_table.Say.table_select_row: Select {row}": "选择{row}",
  "deps/extra/data_table/data_table.Say.table_select_page: Select all rows shown": "选择本页全部",
  "deps/extra/data_table/data_table.Say.table_select_all: Select all {total, number}": "选择全部 {total, number} 项",
  "deps/extra/data_table/data_table.Say.table_selected: {count, number} of {total, number} selected": "已选 {count, number} 项，共 {total, number} 项",
  "deps/extra/data_table/data_table.Say.table_clear_selection: Clear selection": "取消选择",
  "deps/extra/data_table/data_table.Say.table_showing: {first, number}–{last, number} of {total, number}": "第 {first, number}–{last, number} 项，共 {total, number} 项",
  "deps/extra/data_table/data_table.Say.table_page_size: Rows per page": "每页行数",
  "deps/extra/data_table/pagination.Say.pagination_pages: Pages": "分页",
  "deps/extra/data_table/pagination.Say.pagination_page: Page {page, number}": "第 {page, number} 页",
  "deps/extra/data_table/pagination.Say.pagination_number: {page, number}": "{page, number}",
  "deps/extra/data_table/pagination.Say.pagination_previous: Previous page": "上一页",
  "deps/extra/data_table/pagination.Say.pagination_next: Next page": "下一页",
  "deps/extra/sortable/sortable.Say.sortable_handle: Move {row}": "移动{row}",
  "deps/extra/sortable/sortable.Say.sortable_lifted: Picked up {row}, {at} of {count} in {list}. The arrow keys move it, Space drops it, and Escape cancels.": "已拿起{row}，位于{list}第 {at} 项，共 {count} 项。按方向键移动，空格键放下，Esc 键取消。",
  "deps/extra/sortable/sortable.Say.sortable_moved: {row} is {at} of {count} in {list}.": "{row}位于{list}第 {at} 项，共 {count} 项。",
  "deps/extra/sortable/sortable.Say.sortable_dropped: Dropped {row}, {at} of {count} in {list}.": "已将{row}放在{list}第 {at} 项，共 {count} 项。",
  "deps/extra/sortable/sortable.Say.sortable_canceled: Canceled. {row} is back at {at} of {count} in {list}.": "已取消。{row}回到{list}第 {at} 项，共 {count} 项。",
  "deps/extra/sortable/sortable.Say.sortable_gone: {row} is no longer in {list}.": "{row}已不在{list}中。",
  "deps/extra/tree_view/tree_view.Say.loading: Loading…": "加载中…",
  "site/src/words.Words.delete_question: Delete “{name}”?": "删除“{name}”？",
  "site/src/words.Words.cap: Up to {count, plural, one {# category} other {# categories}} a book": "每本书最多 {count, number} 个分类",
  "site/src/words.Words.retire_question: Retire “{name}”?": "停用“{name}”？",
  "site/src/words.Words.edit_named: Edit {name}": "编辑{name}",
  "site/src/words.Words.retire_named: Retire {name}": "停用{name}",
  "site/src/words.Words.restore_named: Restore {name}": "恢复{name}",
  "site/src/words.Words.delete_named: Delete {name}": "删除{name}",
  "site/src/words.Words.pasted: Added {added}.{skipped, plural, =0 {} one { Skipped # that was already there.} other { Skipped # that were already there.}}": "已添加 {added} 项。{skipped, plural, =0 {} other {跳过已有的 # 项。}}",
  "site/src/words.Words.enable_named: Enable {name}": "启用 {name}",
  "site/src/words.Words.disable_named: Disable {name}": "禁用 {name}",
  "site/src/words.Words.remove_named: Remove {name}": "移除{name}",
  "site/src/words.Words.copy_for: Copy the categories for {store}": "复制{store}的分类",
  "site/src/words.Words.places_used: {count} of {cap} allowed": "已用 {count} 个，上限 {cap} 个",
  "site/src/words.Words.mapped_for: For {subject}": "对应“{subject}”",
  "site/src/words.Words.borrowed_for: For {subject}, from {lender}": "对应“{subject}”，借自“{lender}”",
  "site/src/words.Words.lent_by: from {lender}": "借自“{lender}”",
  "site/src/words.Words.subject_in_store: {subject} in {store}": "“{subject}”在{store}的分类",
  "site/src/words.Words.map_in_store: Map {subject} in {store}": "设置“{subject}”在{store}的映射",
  "site/src/words.Words.changed_meanwhile: Someone has just {count, plural, =0 {removed this mapping} other {changed this mapping to {names}}}.": "有人刚刚{count, plural, =0 {移除了此映射} other {将此映射改为{names}}}。",
  "site/src/words.Words.fallback: With no category of its own, it {count, plural, =0 {is unmapped} other {borrows {names}}}.": "没有自己的分类时，此主题{count, plural, =0 {处于未映射状态} other {将借用{names}}}。",
  "site/src/words.Words.mappings_go_too: {count, plural, =0 {It has no mappings} one {Its mapping in one store goes too} other {Its mappings in # stores go too}}.": "{count, plural, =0 {它没有任何映射} other {它在 # 家书店的映射将一并删除}}。",
  "site/src/words.Words.retire_detail: {count, plural, =0 {No subject is} one {# subject is} other {# subjects are}} mapped to it. No book will get it until it is restored.": "{count, plural, =0 {没有主题} other {有 # 个主题}}映射到此分类。恢复之前，任何图书都不会再得到它。",
  "site/src/words.Words.whole_branch: {size, plural, one {# subject} other {Whole branch of #}}": "{size, plural, =1 {1 个主题} other {整个分支，共 # 个主题}}",
  "site/src/words.Words.gap_count: {count, plural, one {# gap} other {# gaps}}": "共 {count, number} 处未映射",
  "site/src/words.Words.gap_pages: Pages of gaps in {store}": "{store}的未映射分支分页",
  "site/src/words.Words.with_retired: {count, plural, one {# mapping has} other {# mappings have}} a retired category": "{count, number} 条映射含有已停用的分类",
  "site/src/words.Words.fit_count: {count, number} {fit, select, exact {exact} borrowed {borrowed} other {unmapped}}": "{fit, select, exact {精确} borrowed {借用} other {未映射}} {count, number}",
  "site/src/words.Words.it_was: Before: {names}": "原为：{names}",
  "site/src/words.Words.lost_mapping: Its mapping in {store}: {names}": "原在{store}的映射：{names}",
  "site/src/words.Words.mapped: mapped {subject} to {names} in {store}": "在{store}将“{subject}”映射到{names}",
  "site/src/words.Words.unmapped: removed the mapping of {subject} in {store}": "移除了“{subject}”在{store}的映射",
  "site/src/words.Words.retired: retired {category} in {store}": "停用了{store}的“{category}”",
  "site/src/words.Words.restored: restored {category} in {store}": "恢复了{store}的“{category}”",
  "site/src/words.Words.relabeled: changed {before} to {after} in {store}": "将{store}的“{before}”改为“{after}”",
  "site/src/words.Words.changed_cap: changed the cap in {store} from {before} to {after}": "将{store}的分类上限从 {before} 改为 {after}",
  "site/src/words.Words.assigned: gave the store {store} to {name}": "将书店“{store}”指派给{name}",
  "site/src/words.Words.unassigned: took the store {store} from {name}": "收回了{name}负责的书店“{store}”",
  "site/src/words.Words.moved: moved {subject} beneath {parent}": "将“{subject}”移到“{parent}”之下",
  "site/src/words.Words.moved_to_top: moved {subject} to the top of the tree": "将“{subject}”设为顶级主题",
  "site/src/words.Words.deleted_subject: deleted the subject {subject}": "删除了主题“{subject}”",
  "site/src/words.Words.deleted_store: deleted the store {store}": "删除了书店“{store}”",
  "site/src/words.Words.loaded_sample: loaded the sample": "载入了示例数据",
  "site/src/words.Words.changed_book: changed the subjects of {title} ({isbn}) to {names}": "将《{title}》（{isbn}）的主题改为{names}",
  "site/src/words.Words.deleted_book: deleted the book {title} ({isbn})": "删除了图书《{title}》（{isbn}）",
  "site/src/words.Words.sent_batch: sent {store} {count, plural, one {# book} other {# books}}": "向{store}发送了 {count, number} 本图书",
  "site/src/words.Words.renamed: renamed {before} to {after}": "将{before}改名为{after}",
  "site/src/words.Words.subjects_changed_meanwhile: Someone has just changed this book's subjects to {names}.": "有人刚刚将本书的主题改为{names}。",
  "site/src/words.Words.moved_meanwhile: Someone has just moved this subject beneath {parent}.": "有人刚刚将此主题移到“{parent}”之下。",
  "site/src/words.Words.assigned_meanwhile: {count, plural, =0 {This store now has no specialist} one {This store's specialist is now {names}} other {This store's specialists are now {names}}}.": "{count, plural, =0 {这家书店现在没有专员} other {这家书店的专员现在是{names}}}。",
  "site/src/words.Words.last_sent: Last sent: {codes}": "上次发送：{codes}",
  "site/src/words.Words.due: {count, plural, =0 {No books are} one {# book is} other {# books are}} due": "{count, plural, =0 {没有待发送的图书} other {# 本图书待发送}}",
  "site/src/words.Words.open_batch: An open batch of {size, plural, one {# book} other {# books}}": "未关闭的批次，共 {size, number} 本图书",
  "site/src/words.Words.outdated: {count, plural, =0 {No book has} one {# book has} other {# books have}} other codes now.": "{count, plural, =0 {其中没有图书的分类代码发生变动} other {其中 # 本图书的分类代码已有变动}}。",
  "site/src/words.Words.deleted_since: {count, plural, one {# book has} other {# books have}} since been deleted.": "其中 {count, number} 本图书已被删除。",
  "site/src/words.Words.sent_question: Was this batch sent to {store}?": "此批次已发送给{store}了吗？",
  "site/src/words.Words.books_have_it: {count, plural, =0 {No book has} one {# book has} other {# books have}} this subject.": "{count, plural, =0 {没有图书} other {有 # 本图书}}使用此主题。",
  "site/src/words.Words.moved_books: moved {count, plural, one {# book} other {# books}} from {from} to {to}": "将 {count, number} 本图书从“{from}”转移到“{to}”",
  "site/src/words.Words.choose_replacement: Choose the subject that takes the place of {subject}.": "请选择用来替代“{subject}”的主题。",
  "site/src/words.Words.will_move: {count, plural, =0 {No books} one {# book} other {# books}} will move from {from} to {to}.": "{count, plural, =0 {没有图书} other {# 本图书}}将从“{from}”转移到“{to}”。",
  "document: Category Crosswalk": "书店分类对照表",
  "text: This isn't valid.": "输入无效。",
  "text: Enter a whole number.": "请输入整数。",
  "text: Choose one of the options.": "请从选项中选择。",
  "text: Part of this form may not have loaded. Continue anyway?": "表单可能未完全加载。仍要继续吗？",
  "text: This form hasn't finished loading. Please try again.": "表单尚未加载完毕，请重试。",
  "text: Keep mine": "保留我的",
  "text: Use theirs": "采用对方的",
  "text: This changed while you were editing.": "您编辑期间，此项已被修改。",
  "text: This page changed before you could answer “{text}”": "您回答“{text}”之前，页面已发生变化",
  "text: Signing out. Please keep this page open while your changes are sent.": "正在退出。修改仍在发送，请勿关闭页面。",
  "text: You're signed out on this device. Waiting for the server.": "您已在此设备上退出，正在等待服务器响应。",
  "text: There's nothing at this address.": "此页面不存在。",
  "text: That wasn't saved, because the server can't be reached. Please try again.": "无法连接服务器，未能保存，请重试。",
  "text: Something wasn't saved, because you were being signed in or out. Please try again.": "因正在登录或退出，部分内容未保存，请重试。",
  "text: {reason} An earlier try may have been saved, so please check.": "{reason}之前的提交可能已保存，请核对。",
  "text: Part of it may have been done, so please check.": "操作可能已部分完成，请核对。",
  "text: That wasn't saved, because this has changed since you opened it. Please check it and try again.": "内容在您打开后已被修改，未能保存。请核对后重试。",
  "text: A change wasn't kept, because its item has been closed, replaced or removed.": "相关条目已被关闭、替换或移除，一项修改未能保留。",
  "text: Waiting for the server. Please keep this page open.": "正在等待服务器响应，请勿关闭页面。",
  "text: This page couldn't be brought up to date. It will keep trying.": "页面未能更新，将继续重试。",
  "text: It will keep trying.": "将继续重试。",
  "text: That was saved, but this page couldn't be brought up to date. {reason}": "已保存，但页面未能更新。{reason}",
  "text: A change made by the previous account may or may not have been saved.": "无法确定上一个账号的修改是否已保存。",
  "text: Your last change may not have been saved before you left. Please check.": "您离开前的最后一次修改可能未保存，请核对。",
  "text: Your last change wasn't saved before you left.": "您离开前的最后一次修改未保存。",
  "text: There have been too many tries. Please wait a while, and try again.": "尝试次数过多，请稍后再试。",
  "text: Your earlier try was saved, so this one wasn't sent. Please check.": "之前的提交已保存，本次未发送，请核对。",
  "text: Your earlier try may have been saved, so this one wasn't sent. Please check, and try again if you still need to.": "之前的提交可能已保存，本次未发送。请核对，如有需要再重试。",
  "text: That didn't get through, and wasn't saved. Please try again.": "请求未送达，未能保存，请重试。",
  "text: This page is out of date. Please reload it.": "页面已过期，请刷新。",
  "text: That was saved, but this page is out of date. Please reload it.": "已保存，但页面已过期，请刷新。",
  "text: That was saved, but the server's reply was lost. Please reload the page.": "已保存，但未收到服务器的回复，请刷新页面。",
  "text: The server isn't answering, so your change may not have been saved. This page will keep checking.": "服务器没有响应，修改可能未保存。页面将继续确认。",
  "text: The change that this page was checking on was saved after all.": "经确认，该修改已保存。",
  "text: That was the same as your earlier try, so it's been saved only once.": "与之前的提交相同，因此只保存了一次。",
  "text: The server refused to sign you out, so you may still be signed in.": "服务器拒绝了退出请求，您可能仍处于登录状态。",
  "text: The server didn't answer. Please try again.": "服务器没有响应，请重试。",
  "text: You're signed in now. Please try again.": "您已登录，请重试。",
  "text: Done": "完成",
  "text: Enter the year in full.": "请输入完整的年份。",
  "text: Dismiss": "关闭",
  "text: This page has changed, and your text may not have been saved. You had typed: “{text}”": "页面已变化，您的文字可能未保存。您输入的是：“{text}”",
  "text: This page changed as it loaded, so nothing was done. Please try again.": "页面在加载时发生变化，操作未执行，请重试。",
  "text: Some of what you typed was missed while the form was busy. Please check the form before you send it.": "表单忙碌期间漏掉了部分输入，请核对后再提交。",
  "text: The form was busy, so it didn't take what you typed: “{text}”": "表单正忙，未接收您输入的“{text}”",
  "text: The form was busy, so your last press didn't count.": "表单正忙，刚才的点击未生效。",
  "text: That could be two numbers. Write {whole} or {decimal}.": "这个数字有歧义，请写成 {whole} 或 {decimal}。",
  "text: You typed {typed}, which this field would take for {value}.": "您输入的 {typed} 会被当作 {value}。",
  "text: This is required.": "此项必填。",
  "text: This changed to “{text}” while you were editing.": "您编辑期间，此项已被改为“{text}”。",
  "text: Some changes haven't been saved. Sign out anyway?": "还有修改未保存。仍要退出吗？",
  "text: That changed just as you pressed it, so nothing was done. Please check it and press again.": "点击时内容恰好发生变化，操作未执行。请核对后再点一次。",
  "text: Please sign in.": "请登录。",
  "text: The server refused that.": "服务器拒绝了该请求。",
  "text: Something went wrong.": "出错了。",
  "text: The server can't be reached. Please try again.": "无法连接服务器，请重试。",
  "text: This may or may not have been saved. Please check.": "无法确定是否已保存，请核对。",
  "text: This page did not load fully.": "页面未完全加载。",
  "text: Reload": "刷新",
  "text: (what you haven't saved will be lost)": "（未保存的内容将丢失）",
  "text: What you had typed here has been put back.": "已恢复您之前输入的内容。",
  "text: Enter a name of up to 100 characters.": "请输入姓名，最多 100 个字符。",
  "text: Enter a whole number, 1 or more.": "请输入不小于 1 的整数。",
  "text: Enter a code of up to 40 characters.": "请输入代码，最多 40 个字符。",
  "text: Enter a name of up to 200 characters.": "请输入名称，最多 200 个字符。",
  "text: Keep the English name to 200 characters.": "英文名称最多 200 个字符。",
  "text: Your account": "我的账号",
  "text: Current password": "当前密码",
  "text: New password": "新密码",
  "text: Change password": "修改密码",
  "text: Your password has been changed.": "密码已修改。",
  "text: Look up a book": "查询图书分类",
  "text: The book's subjects": "本书的主题",
  "text: Clear": "清空",
  "text: That's as many subjects as one book can have.": "已达到一本书的主题数上限。",
  "text: The most important comes first. Drag to reorder.": "最重要的排在最前，可拖动排序。",
  "text: Find a subject": "查找主题",
  "text: Find a subject by name or code": "按名称或代码查找主题",
  "text: Retired": "已停用",
  "text: Active": "正常",
  "text: Categories": "分类",
  "text: This store has no categories yet.": "这家书店还没有分类。",
  "text: Add category": "添加分类",
  "text: Retire": "停用",
  "text: Category": "分类",
  "text: Code": "代码",
  "text: Status": "状态",
  "text: Subjects mapped": "映射的主题数",
  "text: Actions": "操作",
  "text: Delete": "删除",
  "text: New category": "新建分类",
  "text: Edit category": "编辑分类",
  "text: Cancel": "取消",
  "text: Save": "保存",
  "text: Name": "名称",
  "text: English name (optional)": "英文名称（选填）",
  "text: Some narrower subjects have their own mappings.": "部分下级主题已有自己的映射。",
  "text: This heading only": "仅此主题",
  "text: Map": "映射",
  "text: Every subject gets a category here.": "所有主题在这家书店都有分类。",
  "text: There are no subjects yet.": "还没有主题。",
  "text: Unmapped branches": "未映射的分支",
  "text: These subjects get no category. Mapping one also covers everything beneath it.": "这些主题得不到任何分类。映射一个主题，即可同时覆盖它的全部下级。",
  "text: There are no stores yet.": "还没有书店。",
  "text: History": "变更记录",
  "text: The changes to books' categories and stores' specialists, and what was sent, newest first.": "可能影响图书分类的变更、各书店专员的变动，以及发送记录，最新的在前。",
  "text: Nothing has changed yet.": "还没有变更。",
  "text: Newest changes": "最新变更",
  "text: Older changes": "更早的变更",
  "text: From the house's subjects to every store's categories.": "从本社主题，到每家书店的分类。",
  "text: Look up": "查询",
  "text: Subjects": "主题",
  "text: Stores": "书店",
  "text: Unmapped": "未映射",
  "text: People": "成员",
  "text: Sign out": "退出",
  "text: Category Crosswalk": "书店分类对照表",
  "text: Sign in again": "重新登录",
  "text: Colleague": "普通成员",
  "text: Store specialist": "渠道专员",
  "text: Chief cataloger": "首席编目员",
  "text: The chief cataloger enters the house's subjects and stores, and the specialists then map them.": "先由首席编目员录入本社主题和书店，再由渠道专员建立映射。",
  "text: Enter the subjects": "录入主题",
  "text: Load a sample": "载入示例",
  "text: Start with the book's main subject": "从本书最主要的主题开始",
  "text: A specialist has mapped this very subject to the category.": "渠道专员已将该主题直接映射到此分类。",
  "text: The subject has no mapping in that store, so its nearest broader subject stands in.": "该主题在这家书店没有映射，因此借用最近的上级主题的映射。",
  "text: Nothing above it is mapped either, so that store gives it no category.": "它的上级主题也都没有映射，因此在这家书店得不到分类。",
  "text: Retired categories and duplicates are dropped first. Each store's cap is then filled in the order of your subjects.": "先去掉已停用和重复的分类，再按主题顺序取到各书店的上限为止。",
  "text: Pick its subjects in order of importance, and get its categories for every store.": "按重要程度选择主题，即可得到它在每家书店的分类。",
  "text: One of this book's subjects has been deleted, and is left out.": "本书有主题已被删除，结果中不再包含。",
  "text: Edit mapping": "编辑映射",
  "text: Find a category": "查找分类",
  "text: Find a category by name or code": "按名称或代码查找分类",
  "text: This store has no active categories. Add some on its page.": "这家书店没有可用的分类，请先到书店页面添加。",
  "text: Mapping saved.": "映射已保存。",
  "text: Put the best fit first, since the store's cap cuts from the end.": "请把最合适的排在最前，超出书店上限时从末尾舍去。",
  "text: Has a retired category": "含已停用的分类",
  "text: Subject": "主题",
  "text: Match": "匹配方式",
  "text: Download": "下载",
  "text: Mappings": "映射",
  "text: Exact": "精确",
  "text: Borrowed": "借用",
  "text: Copy four columns: code, name, English name, and the broader subject's code. The last two may be empty.": "请复制四列：代码、名称、英文名称、上级主题的代码。后两列可以留空。",
  "text: Copy three columns: code, name and English name. The last may be empty.": "请复制三列：代码、名称、英文名称。最后一列可以留空。",
  "text: Paste a list": "批量粘贴",
  "text: Paste from a spreadsheet": "从电子表格粘贴",
  "text: Rows": "表格内容",
  "text: Leave out the header row. A row whose code is already here is skipped.": "请勿包含表头。代码已存在的行会被跳过。",
  "text: Skipped rows that differ": "已跳过但内容不同的行",
  "text: A paste never changes a saved row. To use a pasted value, edit that row.": "粘贴不会修改已保存的条目。如需采用粘贴的内容，请编辑相应条目。",
  "text: Row": "行号",
  "text: What differs": "不同之处",
  "text: Saved": "已保存的内容",
  "text: Pasted": "粘贴的内容",
  "text: English name": "英文名称",
  "text: (none)": "（无）",
  "text: Close": "关闭",
  "text: Person": "姓名",
  "text: Email": "邮箱",
  "text: Role": "角色",
  "text: Everyone here can look up books. Assign specialists in each store's settings.": "所有成员都可以查询。请在各书店的设置中指派渠道专员。",
  "text: Invite someone": "邀请成员",
  "text: Disabled": "已禁用",
  "text: Invited": "已邀请",
  "text: Their name": "姓名",
  "text: Their email": "邮箱",
  "text: Their role": "角色",
  "text: They'll be mailed a link to choose a password.": "对方将收到一封邮件，通过其中的链接设置密码。",
  "text: A chief cataloger can demote or disable any other, including you.": "首席编目员可以降级或禁用其他首席编目员，包括您。",
  "text: Forgot your password?": "忘记密码？",
  "text: Send a link": "发送链接",
  "text: If that address has an account, a link is on its way. We send at most one every ten minutes. If your invitation has expired, ask to be invited again.": "如果该邮箱已有账号，链接即将送达。每十分钟最多发送一次。若邀请已过期，请申请重新邀请。",
  "text: Back": "返回",
  "text: Choose a password": "设置密码",
  "text: Your password has been set.": "密码已设置。",
  "text: Sign in with it": "用新密码登录",
  "text: Password": "密码",
  "text: Set password": "确认设置",
  "text: Get a new link": "重新获取链接",
  "text: Welcome": "欢迎",
  "text: Sign in": "登录",
  "text: Your session has ended.": "登录已失效。",
  "text: Continue as a visitor": "以访客身份继续",
  "text: Copied.": "已复制。",
  "text: The browser didn't allow copying.": "浏览器不允许复制。",
  "text: This book has no category here.": "本书在这家书店没有分类。",
  "text: Over the cap": "超出上限",
  "text: Most categories for one book": "每本书的分类上限",
  "text: Assigned specialists": "负责的渠道专员",
  "text: There are no store specialists yet. Invite them under People.": "还没有渠道专员，请到“成员”页面邀请。",
  "text: New store": "新建书店",
  "text: Store settings": "书店设置",
  "text: Settings": "设置",
  "text: Delete store": "删除书店",
  "text: Read only": "只读",
  "text: Store": "书店",
  "text: Its categories, mappings, batch and records of what was sent all go with it. This can't be undone.": "它的全部分类、映射、批次和发送记录将一并删除，且无法恢复。",
  "text: Yours": "由您负责",
  "text: No specialist assigned": "未指派专员",
  "text: Where the house sells, and how much of its tree each store covers.": "本社的销售渠道，以及各书店对主题树的覆盖情况。",
  "text: Add store": "添加书店",
  "text: Go to page": "跳至页码",
  "text: Edit subject": "编辑主题",
  "text: Someone has just moved this subject to the top of the tree.": "有人刚刚将此主题设为顶级主题。",
  "text: A subject moves with its whole branch, which then borrows from its new ancestors.": "移动主题时，整个分支随之移动，并改从新的上级主题借用映射。",
  "text: New subject": "新建主题",
  "text: Broader subject": "上级主题",
  "text: None: it's at the top": "无（顶级主题）",
  "text: Add narrower": "添加下级",
  "text: Delete subject": "删除主题",
  "text: The house's own headings, from the broadest to the narrowest.": "本社的主题词表，由宽到窄逐级排列。",
  "text: Add subject": "添加主题",
  "text: Choose a subject to see where each store files it.": "选择一个主题，查看它在各书店的分类。",
  "text: No matches": "没有匹配项",
  "text: Suggestions": "建议",
  "text: OK": "确定",
  "text: Notifications": "通知",
  "text: This browser is too old for this page, so parts of it may not work.": "浏览器版本过旧，部分功能可能无法使用。",
  "text: A password has to be 1 to 4,096 bytes.": "密码长度须为 1 至 4,096 字节。",
  "text: A service that this site needs isn't available. Please try again.": "本站依赖的服务暂不可用，请重试。",
  "text: A subject can't be moved beneath itself.": "不能把主题移到它自己或它的下级之下。",
  "text: Another of this store's categories has that code.": "这家书店已有分类使用该代码。",
  "text: Another store has that code.": "已有书店使用该代码。",
  "text: Another subject has that code.": "已有主题使用该代码。",
  "text: Move or delete its narrower subjects first.": "请先移走或删除它的下级主题。",
  "text: Only a store specialist can be assigned to a store.": "只能把书店指派给渠道专员。",
  "text: Row {row} needs a code of up to 40 characters, a tab, and a name of up to 200.": "第 {row} 行须有代码（最多 40 个字符）和名称（最多 200 个字符），以制表符分隔。",
  "text: A code or a name can't have a tab, a line break or another control character.": "代码和名称不能含有制表符、换行符或其他控制字符。",
  "text: Row {row} has a cell with a line break or a control character, or a stray quotation mark.": "第 {row} 行的单元格含有换行符或控制字符，或有多余的引号。",
  "text: Row {row} repeats the code of a row above it.": "第 {row} 行的代码与前面的行重复。",
  "text: Row {row} is too deep. The tree can have at most {limit} levels.": "第 {row} 行的层级过深。主题树最多 {limit} 级。",
  "text: The tree can have at most {limit} levels.": "主题树最多 {limit} 级。",
  "text: A mapping can have at most {limit} categories, counting retired ones.": "一条映射最多 {limit} 个分类，已停用的也计算在内。",
  "text: Row {row}'s broader subject isn't in the tree or in a row above it.": "第 {row} 行的上级主题既不在主题树中，也不在前面的行中。",
  "text: Sign in again first.": "请先重新登录。",
  "text: Subjects are mapped to this category. Retire it instead.": "已有主题映射到此分类，请改为停用。",
  "text: That account has been deleted.": "该账号已被删除。",
  "text: That account has been disabled.": "该账号已被禁用。",
  "text: That account needs a code to sign in, and this page can't take one.": "该账号须用验证码登录，但此页面不支持。",
  "text: That broader subject has been deleted.": "该上级主题已被删除。",
  "text: That didn't go through, because this has changed since you saw it. Please check it and try again.": "内容在您查看后已被修改，操作未执行。请核对后重试。",
  "text: That email address already has an account. If it's yours, sign in.": "该邮箱已有账号。如果是您的，请直接登录。",
  "text: That isn't a valid email address.": "邮箱地址无效。",
  "text: That isn't a valid name or email address.": "用户名或邮箱地址无效。",
  "text: That isn't your current password.": "当前密码不正确。",
  "text: That isn't your password.": "密码不正确。",
  "text: That name or email address already has an account.": "该用户名或邮箱已有账号。",
  "text: That name or email address already has an account. If it's yours, sign in.": "该用户名或邮箱已有账号。如果是您的，请直接登录。",
  "text: That password is too common.": "该密码过于常见。",
  "text: That store has been deleted.": "该书店已被删除。",
  "text: That subject has been deleted.": "该主题已被删除。",
  "text: That's too many subjects for one book.": "一本书的主题数超出了上限。",
  "text: The password is too long. It can be at most {count} bytes.": "密码过长，最多 {count} 字节。",
  "text: The password is too long. It can have at most {count} characters.": "密码过长，最多 {count} 个字符。",
  "text: The password is too short. It needs at least {count} characters.": "密码过短，至少需要 {count} 个字符。",
  "text: The sample can only be loaded while there are no subjects or stores.": "只有在没有任何主题和书店时才能载入示例。",
  "text: There have been too many attempts. Try again later.": "尝试次数过多，请稍后再试。",
  "text: This link has been used or has expired.": "此链接已被使用或已过期。",
  "text: This site can't send email yet.": "本站尚未配置邮件发送。",
  "text: This site has no room to save that. Please try again later.": "本站存储空间不足，请稍后再试。",
  "text: This store isn't assigned to you. Ask the chief cataloger.": "这家书店不由您负责，请联系首席编目员。",
  "text: This store no longer has that category.": "这家书店已没有该分类。",
  "text: Those details don't match an account.": "邮箱或密码不正确。",
  "text: You don't have enough storage left for that.": "您的存储空间不足。",
  "text: You need an invitation to join.": "须经邀请才能加入。",
  "text: You sign in with your organization's account, so you can't add another way to sign in.": "您使用单位账号登录，无法添加其他登录方式。",
  "text: “{name}” has been retired. Choose another category.": "“{name}”已停用，请选择其他分类。",
  "text: You don't have permission to do that.": "您没有权限执行此操作。",
  "text: Enter a one-line title of up to 200 characters.": "请输入书名，限一行，最多 200 个字符。",
  "text: That book has been deleted.": "该图书已被删除。",
  "text: Enter 13 digits that start with 978 or 979.": "请输入以 978 或 979 开头的 13 位数字。",
  "text: That ISBN's check digit is wrong. Look for a slip.": "ISBN 的校验位不正确，请核对。",
  "text: Another book has that ISBN.": "已有图书使用该 ISBN。",
  "text: Choose at least one subject.": "请至少选择一个主题。",
  "text: Pick one of the suggestions, or clear the search.": "请从建议中选择一项，或清空搜索框。",
  "text: 1 book has this subject, so it can't be deleted.": "有 1 本图书使用此主题，因此不能删除。",
  "text: {count} books have this subject, so it can't be deleted.": "有 {count} 本图书使用此主题，因此不能删除。",
  "text: This store already has an open batch.": "这家书店已有一个未关闭的批次。",
  "text: No book is due for this store.": "这家书店没有待发送的图书。",
  "text: That batch has been closed.": "该批次已关闭。",
  "text: Title": "书名",
  "text: Leave out the header row. A row whose ISBN is already here is skipped.": "请勿包含表头。ISBN 已存在的行会被跳过。",
  "text: Copy the ISBN, the title, and then a column for each subject's code, with the most important first.": "请依次复制 ISBN、书名和主题代码。每列一个主题，最重要的排在最前。",
  "text: Row {row} repeats the ISBN of a row above it.": "第 {row} 行的 ISBN 与前面的行重复。",
  "text: Row {row} needs an ISBN of 13 digits that starts with 978 or 979 and has the right check digit.": "第 {row} 行须有以 978 或 979 开头、校验位正确的 13 位 ISBN。",
  "text: Row {row} needs a title of up to 200 characters.": "第 {row} 行须有书名（最多 200 个字符）。",
  "text: Row {row} needs 1 to {limit} subjects.": "第 {row} 行须有 1 至 {limit} 个主题。",
  "text: Row {row}'s subject {code} isn't in the tree.": "第 {row} 行的主题 {code} 不在主题树中。",
  "text: Books": "图书",
  "text: The house's books. Search by ISBN or title.": "本社的图书，可按 ISBN 或书名搜索。",
  "text: Add book": "添加图书",
  "text: There are no books yet.": "还没有图书。",
  "text: New book": "新建图书",
  "text: Edit book": "编辑图书",
  "text: Delete book": "删除图书",
  "text: Save as a book": "保存为图书",
  "text: One of these subjects has been deleted.": "其中有主题已被删除。",
  "text: Leave it out": "将其移除",
  "text: No category": "无分类",
  "text: Not sent": "未发送",
  "text: Up to date": "已是最新",
  "text: Changed": "有变动",
  "text: Its records of what each store was sent go with it. This can't be undone.": "它在各书店的发送记录将一并删除，且无法恢复。",
  "text: Last sent": "上次发送",
  "text: Today": "当前",
  "text: Batch": "批次",
  "text: Discard": "作废",
  "text: Discard batch": "作废批次",
  "text: Discard this batch?": "作废此批次？",
  "text: Nothing is recorded as sent, and its file can't be downloaded again.": "不会记录任何发送，其文件也将无法再下载。",
  "text: Its codes are recorded as sent, and its file can't be downloaded again.": "其中的分类代码将记为已发送，其文件将无法再下载。",
  "text: It was sent": "已发送",
  "text: Confirm as sent": "确认已发送",
  "text: Make a batch": "生成批次",
  "text: A batch takes up to 2,000 that are Not sent or Changed, lowest ISBN first.": "每个批次按 ISBN 从小到大，最多收入 2,000 本未发送或有变动的图书。",
  "text: Choose a different subject.": "请选择另一个主题。",
  "text: No book has this subject.": "没有图书使用此主题。",
  "text: Show the books": "查看这些图书",
  "text: Moved books": "已转移的图书",
  "text: Before": "转移前",
  "text: After": "转移后",
  "text: Move its books": "转移其图书",
  "text: Move": "转移",
  "text: The books were moved.": "图书已转移。",
  "text: Their other subjects stay. A book that only has a narrower subject isn't moved.": "这些图书的其他主题保持不变。只使用其下级主题的图书不会转移。"
}
